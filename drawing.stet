// Rinks as text. A period is intact ice, # is cracked ice, and the skaters are A, B, C and so on.
part of territory

const letter_count = 26

// The ice under a skater has already cracked, so it isn't in `ice`.
pub data Rink<width, height> { ice: Cells<width, height>, skaters: List<Cell> }

pub type DrawingError =
  | off_the_rink(Cell)
  | unknown_symbol(Cell)
  | repeated_skater(Char)
  | missing_skater(Char)

pub DrawingError is Shown {
  fn text(self) -> Text {
    match self {
      :off_the_rink(cell) => "the drawing doesn't fit the rink at x = {cell.x}, y = {cell.y}"
      :unknown_symbol(cell) => "expected a period, # or capital at x = {cell.x}, y = {cell.y}"
      :repeated_skater(letter) => "skater {letter} is drawn twice"
      :missing_skater(letter) => "skater {letter} is missing, though a later letter is there"
    }
  }
}

// Reads a drawing. It may be smaller than the rink, and then what it leaves out is cracked.
pub fn Rink.parse<width, height>(drawing: Str) -> Rink<width, height> fails DrawingError {
  claim if succeeds { result.ice.is_tidy() }

  var ice = Cells<width, height>.empty(), by_letter = Map<Char, Cell>()
  for y, line in drawing.lines() {
    invariant ice.is_tidy(), every letter, _ in by_letter { letter is 'A'..='Z' }

    for x, symbol in line.bytes {
      invariant ice.is_tidy(), every letter, _ in by_letter { letter is 'A'..='Z' }

      cell = Cell { x, y }
      if x >= width or y >= height { fail :off_the_rink(cell) }
      match symbol {
        '.' => ice.add(cell)
        '#' => {}
        'A'..='Z' => {
          if by_letter.has(Char(symbol)) { fail :repeated_skater(Char(symbol)) }
          by_letter[Char(symbol)] = cell
        }
        else => fail :unknown_symbol(cell)
      }
    }
  }

  proof pigeonhole_in_range(
    by_letter.keys(),
    letter => Int(letter),
    Int('A'),
    Int('A') + letter_count,
  )

  // A gap in the letters is refused, since it would silently make C the second skater.
  var skaters = List<Cell>()
  for index in 0..by_letter.size {
    letter = skater_letter(index)
    skaters.push(by_letter.get(letter) else fail :missing_skater(letter))
  }

  Rink { ice, skaters }
}

// Draws the rink, with a symbol of the caller's for each intact cell, such as its owner.
pub fn Rink.draw<width, height>(self, ice_symbol: fn(Cell) -> Char) -> Text {
  require @skaters.size <= letter_count

  var drawing = ""
  for y in 0..height {
    if y > 0 { drawing.push('\n') }
    for x in 0..width {
      cell = Cell { x, y }
      if @skaters.find(cell) is some(index) {
        drawing.push_char(skater_letter(index))
      } else {
        drawing.push_char(if @ice.has(cell) { ice_symbol(cell) } else { '#' })
      }
    }
  }

  drawing
}

fn skater_letter(index: Size) -> Char {
  require index < letter_count

  Char(u8(index) + 'A')
}
