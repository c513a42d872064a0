// Lets tests write heaps as pictures.
import random
import ./heap { Heap }
import ./problem { Region }

pub fn heap_of(picture: Str) -> Heap {
  region = Region.of(picture.size) else panic("the picture has a region's size")
  Heap.from_picture(picture, region) else panic("the picture is of a heap")
}

// The pictures are separated by spaces.
pub fn heaps_of(pictures: Str) -> List<Heap> { pictures.words().map(picture => heap_of(picture)) }

// Any heap that could be drawn, with blocks of any size.
pub fn random_heap(region: Region, edit rng: random.Rng) -> Heap {
  var picture = ""
  for _ in 0..region {
    is_in_block = not (picture.is_empty() or picture.ends_with("."))
    picture.push(".#=".bytes[rng.below(if is_in_block { 3 } else { 2 })])
  }

  heap_of(picture)
}
