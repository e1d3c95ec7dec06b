import ./samples { refusal, sketch_of, usual_shop }

fn file_refusal(file: Str) -> Text {
  refusal(() => { _ = read(file) })
}

test "each character is a cell, and the paper around them is blank" {
  drawn = sketch_of(["*=T", "H +-", "  |"])
  expect drawn.rows[0].cells == [:mark(:corner), :rail(:tube), :mark(:stops)]
  expect drawn.rows[1].cells == [:upright(:tube), :blank, :mark(:passes), :rail(:bar)]
  expect drawn.at(2, 2) == :upright(:bar)
  expect drawn.width() == 4
  expect drawn.at(each(-1, 0, 3), each(-1, 3)) == :blank
}

test "comments, a byte-order mark and Windows line ends are skipped" {
  drawn = read("\u{feff}# Café gate\r\n{usual_shop} # mm\r\n\r\n H  # a stile\r\n")
  expect drawn.rows == [Row { cells: [:blank, :upright(:tube)] }]
  expect drawn.place(0, 1) == Place { line: 11, column: 2 }
}

test "a stray character is refused where it stands" {
  expect file_refusal("H\nH é") == "line 2, column 3: 'é' means nothing in a drawing"
  expect file_refusal("\tH") == "line 1, column 1: a tab means nothing in a drawing"
}

test "a file holds exactly one drawing" {
  expect file_refusal(usual_shop) == "there's no drawing"
  expect file_refusal("H\n\nH")
    == "line 3, column 1: a file holds one drawing, with no other lines between its rows"
}

test "a row may end with its height" {
  drawn = sketch_of(["H 150 up", "H   0  down # flush", "H"])
  expect drawn.rows.map(row => row.pin) == [:up(150), :down(0), none]
  expect file_refusal("H {each("150", "1.5 up", "150 left", "1000001 up", "1 up H")}")
    == "line 1, column 3: a row's height is written as 150 up or 150 down, in whole millimeters"
}

test "one pair of brackets marks the section" {
  expect sketch_of(["H", " [  ]"]).brackets
    == Brackets { open: Place { line: 2, column: 2 }, close: Place { line: 2, column: 5 } }
  expect file_refusal("H\n{each("[", "[ ] [ ]", "[ | ]")}")
    == "line 2, column 1: a section is marked by one [ and one ] on a line of their own"
  expect file_refusal("[ ]\nH\n[ ]") == "line 3, column 1: only one section can be marked"
}
