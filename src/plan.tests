import ./pictures { heap_of }

const twos_and_threes = Workload { sizes: [2, 3], ceiling: 5 }

fn line(picture: Str, action: Action) -> Line { Line { state: heap_of(picture), action } }

// Its plays have two moves or four.
fn genuine() -> List<Line> {
  [
    line("....", :then(:allocate(2))),
    line("#=..", :then(:allocate(2))),
    line("#=#=", :then(:free(0))),
    line("..#=", :cannot(3)),
    line(".#=.", :cannot(2)),
  ]
}

fn checked(take lines: List<Line>) -> Int { check(twos_and_threes, 4, Plan { lines }) }

fn flaw(picture: Str, reason: Reason) -> Flaw { Flaw { state: heap_of(picture), reason } }

test "a plan's length is that of its longest play" {
  expect checked(genuine()) == 4
  expect check(twos_and_threes, 1, Plan { lines: [line(".", :cannot(2))] }) == 1
}

test "a line that play can't reach doesn't count, whatever its blocks' sizes" {
  var lines = genuine()
  lines.insert(1, line("#=##", :then(:free(3))))
  lines.insert(2, line("#=#.", :then(:free(2))))
  expect checked(lines) == 4
}

test "a plan has to begin with the empty heap" {
  expect checked([]) fails flaw("....", :has_no_line)
  expect checked(genuine()[1..].list()) fails flaw("#=..", :is_first_but_not_empty)
}

test "a heap can't have two lines, even if they're alike" {
  again = each(genuine())
  expect checked(genuine() + [again]) fails Flaw { state: again.state, reason: :is_repeated }
}

test "every line is needed" {
  var lines = genuine()
  missing = lines.remove(each(1..5))
  _ = checked(lines) catch Flaw { reason, .. } {
    expect reason is :has_no_later_line(_, next) and next == missing.state
    return
  }

  expect false
}

test "a plan can't go back to an earlier line" {
  var lines = genuine()
  lines[3].action = :then(:free(2))
  expect checked(lines) fails flaw("..#=", :has_no_later_line(:free(2), heap.empty))
}

test "a line's move has to be legal, and say whether it finds room" {
  (picture, action, reason): (Str, Action, Reason) = each(
    (".#=.", :cannot(4), :illegal(:allocate(4))),
    ("#=#=", :cannot(2), :illegal(:allocate(2))),
    ("#=#=", :then(:free(1)), :illegal(:free(1))),
    ("..#=", :cannot(2), :is_served(:allocate(2))),
    ("..#=", :then(:allocate(3)), :finds_no_room(:allocate(3))),
  )

  wrong = line(picture, action)
  lines = genuine().map(right => if right.state == wrong.state { wrong } else { right })
  expect checked(lines) fails flaw(picture, reason)
}

// Only a faulty search could make such a plan, and a certificate couldn't show it.
test "a heap that's beyond the region doesn't replay" {
  expect checked(genuine() + [line("..#.#", :cannot(3))]) fails flaw("..#.#", :differs_in_memory)
}
