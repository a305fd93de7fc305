// A surface for lines and labels. Lines are drawn in Braille, which has 2 by 4 dots in each cell.
import extra/tui { Frame, Style }

pub const dots_across = 2
pub const dots_down = 4

// Counted from the top left. Anything outside the plot is left out.
pub data Dot { x: Int, y: Int }

// A cell has one color, so it shows only the dots of the highest layer that crosses it. `clutter`
// is how bad it would be for a label to cover the layer.
pub table Layer | clutter: Int {
  blank         | 0
  guide         | 1
  boundary      | 3
  leg           | 6
  selected_leg  | 6
  text          | 50
}

// A pen draws every `spacing`th dot of a line.
pub data Pen { layer: Layer, style: Style, spacing: Int = 1 }

type Cell {
  layer: Layer = :blank,
  style: Style = Style {},
  dots: u8 = 0,
  letter: Char = ' ',
  // A letter that may be written here later. It's never painted, and only `Plot.clutter` reads it.
  reserved: Char? = none,
}

pub type Plot { pub readonly columns: Size, pub readonly rows: Size, cells: List<Cell> }

// The bit of each dot in a Braille character, by row and then by column.
const dot_bits: [[u8; 2]; 4] = [[0x01, 0x08], [0x02, 0x10], [0x04, 0x20], [0x40, 0x80]]
const blank_braille: u32 = 0x2800

pub fn Plot.new(columns: Size, rows: Size) -> Plot {
  Plot { columns, rows, cells: List.filled(columns * rows, Cell {}) }
}

// The column and row that hold this dot.
pub fn Dot.cell(self) -> (Int, Int) { (@x.floor_div(dots_across), @y.floor_div(dots_down)) }

fn Plot.index_of(self, column: Int, row: Int) -> Int? {
  if 0 <= column < @columns and 0 <= row < @rows { row * @columns + column } else { none }
}

fn Plot.mark(edit self, dot: Dot, pen: Pen) {
  (column, row) = dot.cell()
  index = @index_of(column, row) else return
  edit cell = @cells[index]
  if Int(pen.layer) < Int(cell.layer) { return }
  if pen.layer != cell.layer { cell.dots = 0 }
  cell.dots |= dot_bits[dot.y.floor_mod(dots_down)][dot.x.floor_mod(dots_across)]
  (cell.layer, cell.style) = (pen.layer, pen.style)
}

// Draws straight lines from each corner to the next.
pub fn Plot.draw(edit self, corners: [Dot], pen: Pen) {
  var count = 0
  for index, to in corners {
    from = corners[max(index - 1, 0)]
    length = if index == 0 { 1 } else { max((to.x - from.x).abs(), (to.y - from.y).abs()) }
    for step in 1..=length {
      dot = Dot { x: between(from.x, to.x, step, length), y: between(from.y, to.y, step, length) }
      if count % pen.spacing == 0 { @mark(dot, pen) }
      count += 1
    }
  }
}

fn between(from: Int, to: Int, step: Int, steps: Int) -> Int {
  from + (2 * (to - from) * step + steps).floor_div(2 * steps)
}

pub fn Plot.write(edit self, column: Int, row: Int, text: Str, style: Style) {
  for offset, letter in text.char_list() {
    index = @index_of(column + offset, row) else continue
    @cells[index] = Cell { layer: :text, style, letter }
  }
}

// Has `label` keep off a place as if this text were written there. The letters are kept because
// `clutter` asks whether a label would touch a digit.
pub fn Plot.reserve(edit self, column: Int, row: Int, text: Str) {
  for offset, letter in text.char_list() {
    index = @index_of(column + offset, row) else continue
    @cells[index].reserved = letter
  }
}

// Writes a label beside a cell, wherever it covers the least.
pub fn Plot.label(edit self, column: Int, row: Int, text: Str, style: Style) {
  width = text.char_count()
  (left, right, centered) = (column - width, column + 1, column - width / 2)
  places = [
    (right, row),
    (left, row),
    (centered, row + 1),
    (centered, row - 1),
    (right, row + 1),
    (left, row - 1),
    (right, row - 1),
    (left, row + 1),
  ]

  best = places.min_by(place => @clutter(place.0, place.1, width)) else panic("there are places")
  @write(best.0, best.1, text, style)
}

// How bad a place is for a label that has to be written somewhere, close to its marker. With so few
// places to choose from, it may touch a word, but a digit would be read as part of a step's number.
fn Plot.clutter(self, column: Int, row: Int, width: Size) -> Int {
  @cost_of_text(
    column,
    row,
    width,
    to_cover: cell => if cell.reserved is none { cell.layer.clutter } else { Layer.text.clutter },
    would_join: cell => (cell.reserved else cell.letter).is_digit(),
  )
}

// Whether a place will do for text that can be left out, and so needn't touch any word or number.
// It may touch a marker. It's written last, so it ignores the places that were reserved for it.
pub fn Plot.has_room(self, column: Int, row: Int, width: Size) -> Bool {
  cost = @cost_of_text(
    column,
    row,
    width,
    to_cover: cell => if cell.layer is :text { Layer.text.clutter } else { 0 },
    would_join: cell => cell.letter is '!'..='~',
  )

  cost == 0
}

// Text that's cut off, or that joins what's on either side, is as bad as text that covers other
// text.
fn Plot.cost_of_text(
  self,
  column: Int,
  row: Int,
  width: Size,
  to_cover: fn(Cell) -> Int,
  would_join: fn(Cell) -> Bool,
) -> Int {
  var total = 0
  for offset in 0..width {
    index = @index_of(column + offset, row)
    total += if index is some(found) { to_cover(@cells[found]) } else { Layer.text.clutter }
  }

  for side in [column - 1, column + width] {
    if @index_of(side, row) is some(found) and would_join(@cells[found]) {
      total += Layer.text.clutter
    }
  }

  total
}

pub fn Plot.paint(self, edit frame: Frame) {
  for index, cell in @cells {
    if cell.layer is :blank { continue }
    braille = Char.of(blank_braille + cell.dots) else panic("every set of dots has a character")
    letter = if cell.layer is :text { cell.letter } else { braille }
    frame.put(index % @columns, index / @columns, "{letter}", cell.style)
  }
}
