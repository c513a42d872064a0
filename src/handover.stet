// Converts the layouts that the search has seen to the checker's form.
import cores
import parallel
import ./bundle { Bundle }
import ./columns { Side }
import ./grid { Grid }
import ./heads { Heads, group_size }
import ./heap { Heap }
import ./layout
import ./shard { Shard }
import ./state_set { Batch, Group, Pile, StateSet }

// The checker cuts a heap no higher than the search does, so a column is a head and the start of a
// tail. A slot is for the columns whose tails start alike, and whose heads are in one group.
data Slot { tail_start: Heap, index: u16 }

// `places` has `group_size * slot + member` for each column of one side.
data Translation { slots: List<Slot>, places: List<u32> }

pub fn states_of(shards: [Shard], grid: Grid, state_count: Int) -> StateSet {
  cut = min(heads.cut_for(grid.rules.region, state_count), grid.columns.cut)
  numbering = Heads.new(grid.rules.sizes, cut)
  translations = parallel.map(grid.columns.sides, side => translate(side, numbering))
  pile = cores.fold(
    shards,
    :in_order,
    Pile.new(),
    shard => batch_of(shard, translations),
    (edit so_far, take batch) => so_far.add(batch),
  )

  pile.into_set(numbering)
}

fn translate(side: Side, numbering: Heads) -> Translation {
  var slots = Map<Slot, Int>()
  places = side.layouts.map(column => {
    if column == columns.unused { return u32(0) }
    (head, tail_start) = numbering.split(layout.unpack(column))
    slot = slots.get_or_insert(Slot { tail_start, index: u16(head / group_size) }, slots.size)
    u32(group_size * slot + head % group_size)
  })

  Translation { slots: slots.keys(), places }
}

simd fn batch_of(shard: Shard, translations: [Translation]) -> Batch {
  slot_count = max(translations[0].slots.size, translations[1].slots.size)
  var batch = Batch.new(), members = List.filled(slot_count, u64(0))
  var filled = List.filled(slot_count + 1, u32(0))
  shard.each_seen((row, parity, bundles) => {
    translation = translations[parity]
    count = fill_slots(bundles, translation.places, edit members, edit filled)
    upper = layout.unpack(row)
    for number in filled[..count] {
      slot = translation.slots[number]
      group = Group { index: slot.index, members: replace(edit members[number], 0) }
      batch.add_group(upper.with_blocks_of(slot.tail_start), group)
    }
  })

  batch
}

// Lists in `filled` the slots that get their first member, and returns how many there are.
inline fn fill_slots(
  bundles: [Bundle],
  places: [u32],
  edit members: [u64],
  edit filled: [u32],
) -> Int {
  var count: Size = 0
  for each in bundles {
    bundle.each_item(each, column => {
      place = places[column]
      slot = place / group_size
      filled[count] = slot
      count += Int(members[slot] == 0)
      members[slot] |= u64(1) << Int(place % group_size)
    })
  }

  count
}
