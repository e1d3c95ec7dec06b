// Reads a gate file into the shop's settings and a grid of cells.
import ./problem { Place, Problem }
import ./shop { Clearance, ScrollShape, Settings, Shop, Stock }

// The marks that are drawn where an upright and a rail meet.
pub type Mark = passes | stops | corner

// `step` is how many columns a brace moves for each row that it goes down.
pub table Slope | step: Int {
  falling       | 1
  rising        | -1
}

pub type Cell =
  | blank
  | upright(Stock)
  | rail(Stock)
  | mark(Mark)
  | finial
  | scroll(ScrollShape)
  | brace(Slope)
  | both_braces  // one of each slope

table cell_for(symbol: Char) -> Cell? {
  ' '  => :blank
  'H'  => :upright(:tube)
  '|'  => :upright(:bar)
  '='  => :rail(:tube)
  '-'  => :rail(:bar)
  '+'  => :mark(:passes)
  'T'  => :mark(:stops)
  '*'  => :mark(:corner)
  '^'  => :finial
  'S'  => :scroll(:s_scroll)
  'C'  => :scroll(:c_scroll)
  '@'  => :scroll(:spiral)
  '\\' => :brace(:falling)
  '/'  => :brace(:rising)
  'X'  => :both_braces
  else => none
}

// A note such as "150 up" after a row fixes its distance from the gate's bottom or top.
pub type Pin = up(Clearance) | down(Clearance)

pub data Row { cells: List<Cell>, pin: Pin? = none }

// The brackets that mark the section to repeat, on a line above or below the drawing.
pub data Brackets { open: Place, close: Place } where open.column < close.column

// Rows count from 0 at the top of the drawing, which is on `first_line` of the file.
pub data Sketch { shop: Shop, rows: List<Row>, first_line: Int, brackets: Brackets? }

// The paper around the drawing is blank.
pub fn Sketch.at(self, row: Int, column: Int) -> Cell {
  drawn = @rows.get(row) else return :blank
  drawn.cells.get(column) else :blank
}

pub fn Sketch.width(self) -> Int { @rows.map(row => row.cells.size).max() else 0 }

pub fn Sketch.place(self, row: Int, column: Int) -> Place {
  Place { line: @first_line + row, column: column + 1 }
}

fn read_pin(note: Str) -> Pin? {
  [digits, direction] = note.words().list() else return none
  distance = try Clearance.of(try digits.to_int())
  match direction {
    "up" => :up(distance)
    "down" => :down(distance)
    else => none
  }
}

fn read_row(text: Str, line: Int) -> Row {
  var cells = List<Cell>()
  for symbol in text.chars {
    place = Place { line, column: cells.size + 1 }
    if symbol.is_digit() {
      pin = read_pin(text[cells.size..]) else fail place.problem(
        "a row's height is written as 150 up or 150 down, in whole millimeters"
      )

      return Row { cells, pin }
    }

    cell = cell_for(symbol) else {
      name = if symbol == '\t' { "a tab" } else { "'{symbol}'" }
      fail place.problem("{name} means nothing in a drawing")
    }

    cells.push(cell)
  }

  Row { cells }
}

fn read_brackets(text: Str, line: Int) -> Brackets {
  open = text.size - text.trim_start().size
  if text.replace(" ", "") != "[]" {
    fail Place { line, column: open + 1 }.problem(
      "a section is marked by one [ and one ] on a line of their own"
    )
  }

  Brackets { open: Place { line, column: open + 1 }, close: Place { line, column: text.size } }
}

pub fn read(file: Str) -> Sketch {
  var settings = Settings.new(), rows = List<Row>(), first_line = 0, brackets: Brackets? = none
  for index, whole_line in file.trim_prefix("\u{feff}").lines() {
    place = Place { line: index + 1, column: 1 }
    text = whole_line.cut('#').0.trim_end()
    first = text.trim_start().get(0) else continue
    if first is 'a'..='z' {
      settings.read_line(text, place)
      continue
    }

    if first == '[' {
      if brackets is not none { fail place.problem("only one section can be marked") }
      brackets = read_brackets(text, place.line)
      continue
    }

    if rows.is_empty() { first_line = place.line }
    if place.line != first_line + rows.size {
      fail place.problem("a file holds one drawing, with no other lines between its rows")
    }

    rows.push(read_row(text, place.line))
  }

  if rows.is_empty() { fail Problem { message: "there's no drawing" } }
  Sketch { shop: settings.shop(), rows, first_line, brackets }
}
