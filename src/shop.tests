import ./samples

fn shop_of(text: Str) -> Shop {
  var settings = Settings.new()
  for index, line in text.lines() {
    settings.read_line(line, Place { line: index + 1, column: 1 })
  }

  settings.shop()
}

fn refusal(text: Str) -> Text {
  samples.refusal(() => { _ = shop_of(text) })
}

test "settings come in any order, and a clearance may be 0" {
  expect shop_of("latch 0\nbar 14\ntube   40\nhinge 30\nmax-gap 100")
    == Shop { tube: 40, bar: 14, max_gap: 100, hinge: 30, latch: 0 }
}

test "a bad setting is refused on its line" {
  expect refusal("tube") == "line 1, column 1: a setting is a name and a number, as in: max-gap 100"
  expect refusal("tube 40\ntube 50") == "line 2, column 1: tube is set twice"
  expect refusal("gap 9")
    .starts_with("line 1, column 1: there's no setting called gap, only tube, ")
}

test "a size is a whole number in range" {
  figure = each("0", "-4", "12.5", "14mm", "1000001", "99999999999999999999")
  expect refusal("bar {figure}") == "line 1, column 1: bar takes a whole number from 1 to 1000000"
}

test "the settings have to be complete and make sense together" {
  expect refusal("tube 40\nbar 14\nhinge 30\nlatch 10") == "the setting max-gap is missing"
  expect refusal("tube 14\nbar 14\nmax-gap 9\nhinge 3\nlatch 1")
    == "bar has to be thinner than tube"
}
