import ./samples { braced_bay, drawing_refusal, gate_of, plan_of, refusal }
import ./sketch

fn reaches(rows: [Str], width: Int) -> List<(Int, Int)> {
  plan_of(rows, width, 1000).fit.gate.braces.map(brace => (brace.reach.from, brace.reach.to))
}

fn panel_refusal(rows: [Str]) -> Text { refusal(() => check_panels(gate_of(rows))) }

fn size_refusal(width: Int, height: Int) -> Text {
  refusal(() => { _ = plan_of(["*=*", "H/H", "*=*"], width, height) })
}

test "a brace is followed behind bars and across another brace" {
  rows: List<Str> = [
    `*=T===T=*`,
    `H\|   |/H`,
    `H |   | H`,
    `H |\ /| H`,
    `H | X | H`,
    `H |/ \| H`,
    `H |   | H`,
    `H/|   |\H`,
    `*=T===T=*`,
  ]
  reach = Reach { from: 0, to: 3 }
  expect gate_of(rows).braces == [
    Brace { drawn_at: 0, top: 0, bottom: 8, reach, slope: :falling, size: 25 },
    Brace { drawn_at: 8, top: 0, bottom: 8, reach, slope: :rising, size: 25 },
  ]
  expect panel_refusal(rows) == "accepted"

  // It spans the section, so it stretches.
  expect reaches(rows + ["  [   ]"], 600) == [(0, 5), (0, 5)]
}

test "a brace inside the section is repeated" {
  expect reaches(braced_bay, 600) == [(1, 2), (2, 3), (3, 4)]
}

test "a brace before the section stays, and one after it moves along" {
  rows: List<Str> = [`*=T=T=*`, `H/| |\H`, `*=T=T=*`, `  [ ]`]
  expect reaches(rows, 600) == [(0, 1), (4, 5)]
}

test "a brace can't end partway into the section" {
  rows: List<Str> = [`*=T=T=T=*`, `H |/| | H`, `H | | | H`, `H/| | | H`, `*=T=T=T=*`, `  [   ]`]
  expect refusal(() => { _ = reaches(rows, 600) })
    == "line 5, column 1: the brace that starts here is only partly in the section"
}

test "a brace has to run from corner to corner" {
  expect drawing_refusal([`*===*`, `H \ H`])
    == "line 2, column 3: a brace has to begin at a junction mark"
  expect drawing_refusal([`*==*`, `HX H`])
    == "line 2, column 2: this brace has to go on, one column for each row, to a junction mark"
  expect drawing_refusal([`*=T=*`, `H\| H`, `H T=*`])
    == "line 3, column 3: a brace has to end in a corner between an upright and a rail"
  expect drawing_refusal([`*=T=*`, `H\| H`, `H \ H`, `H |\H`, `*=T=*`])
    == "line 2, column 3: this upright runs into a brace; where they cross, draw the upright"
}

test "a brace needs the shop's size for it" {
  file = "*=*\nH/H\n*=*\n{samples.usual_shop.replace("brace 25", "")}"
  expect refusal(() => { _ = trace_braces(sketch.read(file), []) })
    == "line 2, column 2: this brace needs the setting brace"
}

test "nothing may be in a brace's way, even if the drawing shows it clear" {
  in_the_way = "line 1, column 1: the brace from this corner has a rail or a tube in its panel"
  expect panel_refusal([
    `*===T=*`,
    `H\  H H`,
    `H \   H`,
    `H  \  H`,
    `H   \ H`,
    `H    \H`,
    `*=====*`,
  ]) == in_the_way
  expect panel_refusal([
    `*===T=*`,
    `H\  | H`,
    `H \ T-T`,
    `H  \  H`,
    `H   \ H`,
    `H    \H`,
    `*=====*`,
  ]) == in_the_way
  expect panel_refusal([`*=T=T=*`, `H\|\| H`, `H | | H`, `H |\|\H`, `*=T=T=*`])
    == "line 1, column 3: the brace from this corner shares its panel with one that slopes the same way"
}

test "a rail in a panel's first bay or its lowest row is in the way too" {
  expect panel_refusal([
    `*=T===*`,
    `H |  /H`,
    `T-T / H`,
    `H  /  H`,
    `H /   H`,
    `H/    H`,
    `*=====*`,
  ]) == "line 1, column 7: the brace from this corner has a rail or a tube in its panel"
  expect panel_refusal([
    `*====T=T=*`,
    `H    | |/H`,
    `H    | | H`,
    `H    |/| H`,
    `H    | | H`,
    `H   /| | H`,
    `H  / | | H`,
    `H /  | | H`,
    `H/   T-T H`,
    `*========*`,
  ]) == "line 1, column 10: the brace from this corner has a rail or a tube in its panel"
}

test "a brace can't be drawn across a tube" {
  expect drawing_refusal([`*=T=*`, `H\H H`, `H H H`, `H H\H`, `*=T=*`])
    == "line 2, column 2: this brace has to go on, one column for each row, to a junction mark"
}

test "a gate is only planned if its panels are clear" {
  rows: List<Str> = [`*=T=T=*`, `H\|\| H`, `H | | H`, `H |\|\H`, `*=T=T=*`]
  expect refusal(() => { _ = reaches(rows, 448) }) == panel_refusal(rows)
  expect panel_refusal(rows) != "accepted"
}

test "a panel that's narrower or lower than its brace is wide is refused" {
  too_small = "line 1, column 3: the brace from this corner has a panel of only"
  expect size_refusal(144, 160) == "{too_small} 24 by 80 mm"
  expect size_refusal(180, 104) == "{too_small} 60 by 24 mm"
  expect size_refusal(145, 105) == "accepted"
}

test "a finial in a brace's panel doesn't call for tube at its ends" {
  rows: List<Str> = [
    `*-----*`,
    `|\    |`,
    `| \   |`,
    `|  \  |`,
    `|   \ |`,
    `| ^  \|`,
    `| | *-T`,
    `| | | |`,
    `*-T-T-*`,
  ]
  expect reaches(rows, 160) == [(0, 3)]
}
