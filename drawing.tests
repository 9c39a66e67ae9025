test "skaters are listed by letter, and stand on cracked ice" {
  rink = Rink<3, 2>.parse("B.#\r\n..A\r\n")
  expect rink.skaters == [Cell { x: 2, y: 1 }, Cell { x: 0, y: 0 }]
  expect rink.ice.list() == [Cell { x: 1, y: 0 }, Cell { x: 0, y: 1 }, Cell { x: 1, y: 1 }]
  expect rink.draw(cell => if cell.y == 0 { '.' } else { '*' }) == "B.#\n**A"
}

test "what a small drawing leaves out is cracked" {
  expect Rink<3, 3>.parse("A.\n.").draw(_ => '.') == "A.#\n.##\n###"
  expect Rink<3, 3>.parse("").ice.is_empty()
}

test "every letter can be a skater" {
  drawing = "ZYXWVUTSRQPON\nABCDEFGHIJKLM"
  expect Rink<13, 2>.parse(drawing).draw(_ => '.') == drawing
}

test "a skater isn't drawn if it's off the rink, or on an earlier one's cell" {
  rink = Rink { ice: Cells<3, 1>.full(), skaters: [0, 0, 5, 2].map(x => Cell { x, y: 0 }) }
  expect rink.draw(_ => '.') == "A.D"
}

test "a bad drawing is refused" {
  expect Rink<3, 2>.parse("....") fails :off_the_rink(Cell { x: 3, y: 0 })
  expect Rink<3, 2>.parse(".\n.\n.") fails :off_the_rink(Cell { x: 0, y: 2 })
  expect Rink<3, 2>.parse(".a") fails :unknown_symbol(Cell { x: 1, y: 0 })
  expect Rink<3, 2>.parse("A.A") fails :repeated_skater('A')
  expect Rink<3, 2>.parse("A.C") fails :missing_skater('B')
}

fn refusal_of(drawing: Str) -> Text {
  _ = Rink<3, 2>.parse(drawing) catch error { return "{error}" }
  "it wasn't refused"
}

test refusal_of {
  "...." => "the drawing doesn't fit the rink at x = 3, y = 0"
  ".a"   => "expected a period, # or capital at x = 1, y = 0"
  "A.A"  => "skater A is drawn twice"
  "A.C"  => "skater B is missing, though a later letter is there"
}
