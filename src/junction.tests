import ./samples { refusal, sketch_of }

// Each drawing has its mark in the middle.
fn joint_of(above: Str, middle: Str, below: Str) -> Joint? {
  junction_at(sketch_of([above, middle, below]), 1, 1)?.joint
}

fn joint_refusal(above: Str, middle: Str, below: Str) -> Text {
  refusal(() => { _ = joint_of(above, middle, below) }).trim_prefix("line 2, column 2: ")
}

// A row can't be empty, so this stands in for one.
const nothing = "   |"

test "the thin bar is the one that passes through" {
  expect joint_of(" |", "=+=", " |") == :upright_through
  expect joint_of(" |", "-+-", " |") == :upright_through
  expect joint_of(" H", "-+-", " H") == :rail_through
  expect joint_refusal(" H", "=+=", " H") == "a tube can't pass through a tube; draw T"
}

test "the piece that ends at a T stops against the one that goes on" {
  expect joint_of(" H", "-T-", nothing) == :upright_stops
  expect joint_of(nothing, "=T=", " |") == :upright_stops
  expect joint_of(" |", " T=", " |") == :rail_stops
  expect joint_of(" H", "=T", " H") == :rail_stops
}

test "at a T where both go on or both end, a thin upright stops, and otherwise the rail does" {
  expect joint_of(" |", "=T=", " |") == :upright_stops
  expect joint_of(" H", "-T-", " H") == :rail_stops
  expect joint_of(" H", "=T=", " H") == :rail_stops
  expect joint_of(nothing, " T=", " |") == :upright_stops
  expect joint_of(" |", "-T-", " |") == :upright_stops
  expect joint_of(" |", "-T", nothing) == :upright_stops
  expect joint_of(" H", "-T", nothing) == :rail_stops
}

test "a star is a mitred corner" {
  expect joint_of(nothing, " *=", " H") == :mitre
  expect joint_refusal(" H", " *=", " H")
    == "* is a corner, where one upright and one rail both end"
}

test "a mark that the lines don't bear out is refused" {
  expect joint_refusal(" H", " T", " H") == "a junction mark needs both an upright and a rail"
  expect joint_refusal(" |", "=+=", nothing)
    == "+ needs metal on all four sides; where a piece ends, draw T"
  expect joint_refusal(" |", "=TT", " |") == "two junction marks touch; draw the metal between them"
}

test "a cell with no mark isn't a junction" { expect joint_of(" H", " H", " H") is none }
