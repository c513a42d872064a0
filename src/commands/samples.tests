// Certificates that the tests of both commands share.

pub const small_search = "search --sizes 1,2 --ceiling 3 --from 3"

pub const small_certificate = """
  safeheap certificate 1
  sizes 1,2
  ceiling 3
  policy first-fit

  region 3 unsafe
  #.. allocate 1
  ##. allocate 1
  .#. free at 0
  cannot allocate 2

  region 4 safe
  ....
  #...
  #=..
  .#..
  .#=.
  ..#.
  ##..
  ..#=
  ##=.
  #.#.
  #=#.
  .##.
  #.#=
  .##=
  ###.

  end

  """

// The regions below 3 weren't tried, so 4 isn't called the smallest.
pub const small_summary = """
  sizes 1,2, ceiling 3, first-fit
  region 3: unsafe, failing at move 4
  region 4: safe, with 15 states listed
  smallest safe region: not established

  """

// Its plan for region 4 is longer than it need be.
pub const ideal_certificate = """
  safeheap certificate 1
  sizes 2,3
  ceiling 5
  policy ideal

  region 1 unsafe
  . cannot allocate 2

  region 2 unsafe
  .. then allocate 2
  #= cannot allocate 3

  region 3 unsafe
  ... then allocate 3
  #== cannot allocate 2

  region 4 unsafe
  .... then allocate 2
  #=.. then allocate 2
  #=#= then free at 0
  ..#= cannot allocate 3
  .#=. cannot allocate 2

  region 5 safe
  .....
  ...#=
  ..#==
  #==#=
  #=.#=
  #=#==
  #==..
  #=...

  end

  """
