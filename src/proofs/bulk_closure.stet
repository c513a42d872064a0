// Why the bulk checker is right. First come the words for what each of its parts finds.
part of bulk_closure

spec fn is_listed(set: StateSet, tail: Tail) -> Bool {
  set.tails.get(tail.blocks) is some(groups) and groups == tail.groups
}

// The tail is one of the set's, it's inside the region, and its heads' moves have been worked out.
spec fn Checker.knows(self, tail: Tail) -> Bool {
  is_listed(@set, tail)
    and is_in_order(tail.groups)
    and tail.blocks.used >> @region == 0
    and @set.heads.cut <= @region
    and every group in tail.groups {
      group.index < @moves.size
        and @moves[group.index].describes(@set.heads, group.index, @policy, @sizes)
    }
}

spec fn Checker.keeps_inside(self, tail: Tail) -> Bool {
  @keeps_frees(tail) and every size in @sizes { @keeps_requests(tail, size) }
}

spec fn Checker.keeps_frees(self, tail: Tail) -> Bool {
  opaque

  every number in 0..max_heads {
    if have(tail.groups, number) {
      every address in 0..64 { @keeps_move(tail, number, :free(address)) }
    }
  }
}

spec fn Checker.keeps_requests(self, tail: Tail, size: ByteCount) -> Bool {
  opaque

  every number in 0..max_heads {
    if have(tail.groups, number) { @keeps_move(tail, number, :allocate(size)) }
  }
}

spec fn Checker.keeps_move(self, tail: Tail, number: Int, move: Move) -> Bool {
  opaque

  @set.heads.heaps.get(number) is some(head)
    and is_within(@set, tail.blocks.with_blocks_of(head).after(move, @workload, @policy, @region))
}

// It leaves out the blocks that start in `left`.
spec fn Checker.keeps_tail_frees(self, tail: Tail, left: u64) -> Bool {
  every address in 0..64 {
    if tail.blocks.is_start(address) and not has_bit(left, address) {
      every group in tail.groups {
        @set.holds_all(tail.blocks.without_block(address), group.index, group.members)
      }
    }
  }
}

spec fn Checker.keeps_head_frees(self, holders: Holders) -> Bool {
  every index in holders.present {
    0 <= index < @moves.size
      and every freed in @moves[index].frees { leads_within(holders, index, freed) }
  }
}

spec fn leads_within(holders: Holders, index: Int, next: [u32; group_size]) -> Bool {
  opaque

  0 <= index < holders.masks.size and every lane in 0..group_size {
    holders.of_head(group_size * index + lane) & ~holders.of_head(next[lane]) == 0
  }
}

spec fn Checker.keeps_upper(
  self,
  tail: Tail,
  n: Int,
  size: ByteCount,
  offers: Offers,
  exits: Exits,
) -> Bool {
  opaque

  if not has_bit(exits.takers.upper, n) { return true }
  (start, _) = offers.uppers[n] else return false
  0 <= start <= 64 - size and every group in tail.groups {
    if exits.squares.get(group.index) is some(square) {
      @set.holds_all(tail.blocks.with_block(start, size), group.index, square.upper[n])
    }
  }
}

spec fn Checker.keeps_crossing(
  self,
  tail: Tail,
  n: Int,
  size: ByteCount,
  end: Int,
  exits: Exits,
) -> Bool {
  opaque

  require 0 <= end <= max_cut

  if not has_bit(exits.takers.crossing[end], n) { return true }
  end + size <= 64 and every group in tail.groups {
    if exits.squares.get(group.index) is some(square)
        and @moves.get(group.index) is some(moves)
        and moves.ending_at.get(end) is some(ending) {
      @set.holds_all(tail.blocks.with_block(end, size), group.index, square.crossing[n] & ending)
    }
  }
}

proof fn is_member(set: StateSet, tail: Heap, number: Int) {
  require set.holds(tail, number)
  claim 0 <= number < set.heads.heaps.size and number < max_heads
  claim is_below(set.heads.heaps[number], tail)
  claim set.has(tail.with_blocks_of(set.heads.heaps[number]))
}

// What's known of one of a tail's heads.
proof fn is_known(checker: Checker, tail: Tail, n: Int, number: Int, holders: Holders) {
  require checker.knows(tail), have(tail.groups, number), holders.describes(n, tail.groups)

  spec index = number / group_size
  spec lane = number % group_size
  spec numbering = checker.set.heads
  claim 0 <= number < numbering.heaps.size and is_below(numbering.heaps[number], tail.blocks)
  claim index < checker.moves.size
    and checker.moves[index].describes_head(
      numbering,
      lane,
      numbering.heaps[number],
      checker.policy,
      checker.sizes,
    )
  claim holders.present.has(index) and has_bit(holders.of_head(number), n)
  claim any group in tail.groups { group.index == index and has_bit(group.members, lane) }
}

// If the tail holds the number that a table gives for a head, the set has the two together.
proof fn reaches_head(
  checker: Checker,
  tail: Tail,
  n: Int,
  holders: Holders,
  number: u32,
  head: Heap,
) {
  require is_listed(checker.set, tail), holders.describes(n, tail.groups)
  require has_bit(holders.of_head(number), n), leads_to(checker.set.heads, number, head)
  claim checker.set.has(tail.blocks.with_blocks_of(head))
}

proof fn frees_stay(checker: Checker, tail: Tail, n: Int, holders: Holders) {
  require checker.knows(tail), holders.describes(n, tail.groups)
  require checker.keeps_head_frees(holders), checker.keeps_tail_frees(tail, 0)
  claim checker.keeps_frees(tail)

  prove every number in 0..max_heads {
    every address in 0..64 {
      if have(tail.groups, number) { checker.keeps_move(tail, number, :free(address)) }
    }
  } by {
    free_stays(checker, tail, n, number, address, holders)
  }
}

proof fn free_stays(
  checker: Checker,
  tail: Tail,
  n: Int,
  number: Int,
  address: Int,
  holders: Holders,
) {
  require checker.knows(tail), holders.describes(n, tail.groups), have(tail.groups, number)
  require checker.keeps_head_frees(holders), checker.keeps_tail_frees(tail, 0), 0 <= address < 64
  claim checker.keeps_move(tail, number, :free(address))

  is_known(checker, tail, n, number, holders)
  (index, lane) = (number / group_size, number % group_size)
  (numbering, moves) = (checker.set.heads, checker.moves[index])
  head = numbering.heaps[number]
  halves.frees_in_one_half(head, tail.blocks, address)
  if head.is_start(address) {
    freed = head.without_block(address)
    unfold moves.describes_head(numbering, lane, head, checker.policy, checker.sizes)
    prove every next in moves.frees {
      if leads_to(numbering, next[lane], freed) {
        checker.set.has(tail.blocks.with_blocks_of(freed))
      }
    } by {
      prove leads_within(holders, index, next)
      unfold leads_within(holders, index, next)
      reaches_head(checker, tail, n, holders, next[lane], freed)
    }
  }

  if tail.blocks.is_start(address) {
    is_member(checker.set, tail.blocks.without_block(address), number)
  }
}

proof fn request_stays(
  checker: Checker,
  tail: Tail,
  n: Int,
  number: Int,
  nth: Int,
  offers: Offers,
  holders: Holders,
  exits: Exits,
) {
  require 0 <= nth < checker.sizes.size

  spec size = checker.sizes[nth]
  spec numbering = checker.set.heads
  spec workload = checker.workload
  spec policy = checker.policy

  require checker.knows(tail), holders.describes(n, tail.groups), have(tail.groups, number)
  require offers.describes(n, tail.blocks, size, workload, policy, checker.region, numbering.cut)
  require every index in holders.present {
    0 <= index < checker.moves.size
      and exits.follows(checker.moves[index], index, nth, offers, holders)
  }

  require checker.keeps_upper(tail, n, size, offers, exits)
  require every end in 0..max_cut + 1 { checker.keeps_crossing(tail, n, size, end, exits) }

  claim checker.keeps_move(tail, number, :allocate(size))

  is_known(checker, tail, n, number, holders)
  (index, lane) = (number / group_size, number % group_size)
  (moves, head) = (checker.moves[index], numbering.heaps[number])
  whole = tail.blocks.with_blocks_of(head)
  halves.live_bytes_add_up(head, tail.blocks)
  if whole.live_bytes() + size > workload.ceiling { return }

  unfold moves.describes_head(numbering, lane, head, policy, checker.sizes)
  request = moves.requests[nth][lane]
  end = head.used.bit_width()
  prove 0 <= n < 64 and has_bit(offers.legal_with[moves.live_bytes], n)

  way = way_for(request, u8(end), offers, n)
  prove way == way_of(moves, index, nth, offers, holders, lane, n)

  is_crossing = index < exits.squares.size and has_bit(exits.squares[index].crossing[n], lane)
  is_upper = index < exits.squares.size and has_bit(exits.squares[index].upper[n], lane)
  prove is_followed(way, n, holders, exits.takers, is_crossing, is_upper) by {
    prove exits.follows(moves, index, nth, offers, holders)
  }

  way_is_right(
    numbering, head, tail.blocks, n, size, workload, policy, checker.region, request, offers,
  )
  outcome = whole.after(:allocate(size), workload, policy, checker.region)
  if outcome is :illegal { return }
  if way is :to_head(next) {
    prove outcome is :done(after) and checker.set.has(after) by {
      reaches_head(
        checker,
        tail,
        n,
        holders,
        u32(next),
        head.with_block(start_in_head(request, end, offers, n), size),
      )
    }
  }

  if way is :crossing(_) {
    prove checker.keeps_crossing(tail, n, size, end, exits)
    unfold checker.keeps_crossing(tail, n, size, end, exits)
    prove checker.set.holds(tail.blocks.with_block(end, size), group_size * index + lane)
    is_member(checker.set, tail.blocks.with_block(end, size), number)
  }

  if way is :upper {
    if offers.uppers[n] is some((start, _)) {
      is_member(checker.set, tail.blocks.with_block(start, size), number)
    }
  }
}

spec fn start_in_head(request: Request, end: Int, offers: Offers, n: Int) -> Int {
  require 0 <= end <= max_cut

  if has_bit(offers.choices[end].inner_if.get(request.inner_gap) else 0, n) {
    request.inner_start
  } else {
    end
  }
}

// The way that the tables give is the one that the policy takes.
proof fn way_is_right(
  numbering: Heads,
  head: Heap,
  tail: Heap,
  n: Int,
  size: ByteCount,
  workload: Workload,
  policy: Policy,
  region: Region,
  request: Request,
  offers: Offers,
) {
  spec end = head.used.bit_width()

  require is_below(head, tail), end <= numbering.cut <= region, 0 <= n < 64
  require request.describes(numbering, head, size, policy)
  require offers.describes(n, tail, size, workload, policy, region, numbering.cut)
  require tail.live_bytes() + size <= workload.ceiling

  spec way = way_for(request, u8(end), offers, n)
  spec outcome = tail.with_blocks_of(head).after(:allocate(size), workload, policy, region)
  spec start = start_in_head(request, end, offers, n)
  claim way is not :not_asked
  claim if way is :to_head(next) {
    0 <= next <= u32.max_value()
      and start + size <= 64
      and leads_to(numbering, u32(next), head.with_block(start, size))
      and (outcome is :illegal
        or outcome == :done(tail.with_blocks_of(head.with_block(start, size))))
  }

  claim if way is :crossing(at) {
    at == end
      and end + size <= 64
      and (outcome is :illegal or outcome == :done(tail.with_block(end, size).with_blocks_of(head)))
  }

  claim if way is :upper and offers.uppers[n] is some((at, _)) {
    0 <= at <= 64 - size
      and (outcome is :illegal or outcome == :done(tail.with_block(at, size).with_blocks_of(head)))
  }

  unfold request.describes(numbering, head, size, policy)
  halves.ends_before_tail(head, tail)
  first = first_address(tail, region)
  (inner, upper) = (request.inner_choice(), offers.uppers[n])
  prove offers.choices[end].describes(n, policy, size, end, first - end, halves.size_of(upper))
  unfold offers.choices[end].describes(n, policy, size, end, first - end, halves.size_of(upper))
  best = best_of_three(policy, size, inner, (end, first - end), upper)

  // The masks pick the best of the three kinds of gap, and that's the best in the whole heap.
  prove if way is :to_head(_) { best is some(gap) and gap.0 == start }
  prove if way is :crossing(_) { best is some(gap) and gap.0 == end }
  prove if way is :upper { best == upper }
  halves.chooses_best_of_three(head, tail, size, policy, region, inner, upper)
  if best is some(gap) {
    halves.takes_chosen_gap(tail.with_blocks_of(head), size, workload, policy, region, gap)
    block_joins_either_half(head, tail, gap.0, size)
  }
}

proof fn block_joins_either_half(head: Heap, tail: Heap, start: Int, size: ByteCount) {
  require 0 <= start <= 64 - size

  spec whole = tail.with_blocks_of(head).with_block(start, size)
  claim whole == tail.with_blocks_of(head.with_block(start, size))
  claim whole == tail.with_block(start, size).with_blocks_of(head)
}

proof fn checker_is_right(checker: Checker, tails: [Tail]) {
  spec set = checker.set

  require set.has(heap.empty)
  require every size in checker.workload.sizes {
    size > checker.workload.ceiling or checker.sizes.has(size)
  }

  require every tail in tails { is_listed(set, tail) and checker.keeps_inside(tail) }
  require every blocks, _ in set.tails {
    any tail in tails { tail.blocks == blocks }
  }

  claim is_closed_set(checker.workload, checker.policy, checker.region, set)

  prove every tail in tails {
    every number in 0..max_heads {
      every move: Move {
        if have(tail.groups, number) { checker.keeps_move(tail, number, move) }
      }
    }
  } by {
    move_stays(checker, tail, number, move)
  }

  prove every blocks: Heap {
    every number in 0..max_heads {
      every move: Move {
        if set.holds(blocks, number) and number < set.heads.heaps.size {
          is_within(
            set,
            blocks.with_blocks_of(set.heads.heaps[number])
              .after(move, checker.workload, checker.policy, checker.region),
          )
        }
      }
    }
  } by {
    if tails.first_where(tail => tail.blocks == blocks) is some(tail) {
      prove checker.keeps_move(tail, number, move)
    }
  }
}

proof fn move_stays(checker: Checker, tail: Tail, number: Int, move: Move) {
  require every size in checker.workload.sizes {
    size > checker.workload.ceiling or checker.sizes.has(size)
  }

  require is_listed(checker.set, tail), checker.keeps_inside(tail), have(tail.groups, number)
  claim checker.keeps_move(tail, number, move)

  is_member(checker.set, tail.blocks, number)
}

proof fn closed_is_safe(workload: Workload, policy: Policy, region: Region, set: StateSet) {
  require is_closed_set(workload, policy, region, set)
  claim is_safe(workload, policy, region)

  prove every moves: List<Move> { play(workload, policy, region, moves) is not :no_room } by {
    stays_in_set(workload, policy, region, set, moves)
  }
}

proof fn stays_in_set(
  workload: Workload,
  policy: Policy,
  region: Region,
  set: StateSet,
  moves: [Move],
) {
  require is_closed_set(workload, policy, region, set)
  claim is_within(set, play(workload, policy, region, moves))

  if moves.size > 0 {
    stays_in_set(workload, policy, region, set, moves[..moves.size - 1])
  }
}
