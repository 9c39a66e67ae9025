// Drawings that several tests use. They aren't in samples.tests, since a script can't import that.

// The quick route has 15 moves, and the longest has 25, which is the bound.
pub const poor_quick_route = """
  ...A..
  ......
  ##..#.
  ......
  ...#..
  """

// The quick route has 34 moves and is the longest, though the bound is 37.
pub const few_lanes = """
  A........
  .#.#.#.#.
  .#.#.#.#.
  .#.#.#.#.
  .#.#.#.#.
  .........
  """

// B is nearer to the doorway. This is README.md's first example.
pub const two_rooms = """
  A..#...
  ......B
  ...#...
  """
