import system { FakeStdout }

fn outcome_of(drawing: Str) -> Text {
  var rink = Rink<width, height>.parse(drawing)
  with Console = FakeStdout.new() { play(edit rink) }
}

test outcome_of {
  "A..#B." => "A wins"
  "A.#B.." => "B wins"
  "A.#B."  => "A draw"
  "A.B"    => "A draw"
}

test "a bot takes the doorway before its rival can" {
  rink = Rink<width, height>.parse("..A..B\n###.##\n......\n......")
  var bot = Bot { depth: 2 }
  expect bot.choose(rink.ice, rink.skaters[0], rink.skaters[1]) == Cell { x: 3, y: 0 }
}

test "walled-in bots follow the searched route, and the verdict is printed once" {
  // The quick route would give A 15 moves to B's 19.
  var rink = Rink<width, height>.parse("""
    ...A..#B...
    ......#....
    ##..#.#....
    ......#....
    ...#..#....
    """)
  with Console = FakeStdout.new() {
    expect play(edit rink) == "A wins"
    lines = Console.out.utf8_lossy().lines().map(line => "{line}")
    expect lines.filter(line => line.contains("verdict")) == ["The verdict for A: win"]
  }
}

test "a walled-in bot searches again, and only leaves its plan for a longer route" {
  (right, below, corner) = (Cell { x: 1, y: 0 }, Cell { x: 0, y: 1 }, Cell { x: 1, y: 1 })
  rink = Rink<width, height>.parse("A.#B\n..")

  var bot = Bot { depth: 0, plan: [below, corner, right] }
  expect bot.choose(rink.ice, rink.skaters[0], rink.skaters[1]) == below
  expect bot.plan == [corner, right]

  bot.plan = [below]
  expect bot.choose(rink.ice, rink.skaters[0], rink.skaters[1]) == right
  expect bot.plan == [corner, below]
}
