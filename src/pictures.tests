// Lets tests write heaps as pictures.
import ./heap { Heap }
import ./problem { Region }

pub fn heap_of(picture: Str) -> Heap {
  region = Region.of(picture.size) else panic("the picture has a region's size")
  Heap.from_picture(picture, region) else panic("the picture is of a heap")
}

// The pictures are separated by spaces.
pub fn heaps_of(pictures: Str) -> List<Heap> { pictures.words().map(picture => heap_of(picture)) }
