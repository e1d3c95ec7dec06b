import ./plan { Opening, plan_gate }
import ./samples { dog_bars, plan_of }
import ./sketch

test "a cross-braced gate lists both braces, and says which goes in front" {
  text = sheet(plan_of([`*===*`, `H\ /H`, `H X H`, `H/ \H`, `*===*`], 180, 160))
  points = "each a point, 36.9° at rail and 53.1° at upright"
  expect text.contains("  1  brace \\, behind    25 brace     100  {points}\n")
  expect text.contains("  1  brace /, in front  25 brace     100  {points}\n")
  expect text.ends_with("Welds    8 = mitres 4 + brace ends 4\n")
}

test "the sheet says when a piece's mitres slope the same way" {
  expect sheet(plan_of(["H", "*=*", "  H"], 200, 500))
    .contains("rail     40 tube     160  mitre 45°, mitre 45°, sloping the same way\n")
}

test "the sheet owns up to the space between horns, which is over the limit" {
  text = sheet(plan_gate(sketch.read(dog_bars), Opening { width: 1000, height: 1200 }))
  expect text.lines()[3]
    == "Widest   99 at any height, with a limit of 100, apart from 870 between horns or feet"
}
