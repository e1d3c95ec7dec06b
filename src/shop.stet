// The shop's own figures, which a gate file states on lines such as "max-gap 100".
import ./problem { Place, Problem }

// A kilometer is far beyond any gate, and keeps the arithmetic from overflowing.
pub const max_figure = 1_000_000

pub type Millimeters = Int where 1 <= it <= max_figure
pub type Clearance = Int where 0 <= it <= max_figure

// What uprights and rails are cut from.
pub type Stock = tube | bar

pub table ScrollShape | title: Str | setting: Setting {
  s_scroll            | "S scroll" | :s_scroll
  c_scroll            | "C scroll" | :c_scroll
  spiral              | "spiral"   | :spiral
}

// A size is the width of the metal as it's seen from the front of the gate.
pub data Shop {
  tube: Millimeters,
  bar: Millimeters,
  max_gap: Millimeters,
  hinge: Clearance,
  latch: Clearance,
  brace: Millimeters? = none,
  // The length of strip in a scroll, as a percentage of its width, for each shape that's been set.
  scroll_percents: Map<ScrollShape, Int> = Map(),
}

pub fn Shop.width(self, stock: Stock) -> Millimeters {
  match stock {
    :tube => @tube
    :bar => @bar
  }
}

pub table Setting | word: Str  | least: Int {
  tube            | "tube"     | 1
  bar             | "bar"      | 1
  brace           | "brace"    | 1
  max_gap         | "max-gap"  | 1
  hinge           | "hinge"    | 0
  latch           | "latch"    | 0
  s_scroll        | "s-scroll" | 100
  c_scroll        | "c-scroll" | 100
  spiral          | "spiral"   | 100
}

// The settings that have been read so far.
pub type Settings { figures: Map<Setting, Int> }

pub fn Settings.new() -> Settings { Settings { figures: Map() } }

pub fn Settings.read_line(edit self, line: Str, place: Place) {
  [word, digits] = line.words().list()
    else fail place.problem("a setting is a name and a number, as in: max-gap 100")

  setting = Setting.all.first_where(known => known.word == word) else {
    names = Setting.all.map(known => known.word).join(", ")
    fail place.problem("there's no setting called {word}, only {names}")
  }

  if @figures.has(setting) { fail place.problem("{word} is set twice") }
  if digits.to_int() is some(figure) and setting.least <= figure <= max_figure {
    @figures[setting] = figure
  } else {
    fail place.problem("{word} takes a whole number from {setting.least} to {max_figure}")
  }
}

fn Settings.required(self, setting: Setting) -> Int {
  @figures.get(setting) else fail Problem { message: "the setting {setting.word} is missing" }
}

// Nothing has a default, since a guess at a size or at the limit would end up cut in steel.
pub fn Settings.shop(self) -> Shop {
  var scroll_percents = Map<ScrollShape, Int>()
  for shape in ScrollShape.all {
    if @figures.get(shape.setting) is some(percent) { scroll_percents[shape] = percent }
  }

  shop = Shop {
    tube: @required(:tube),
    bar: @required(:bar),
    max_gap: @required(:max_gap),
    hinge: @required(:hinge),
    latch: @required(:latch),
    brace: @figures.get(:brace).map(size => Millimeters(size)),
    scroll_percents,
  }

  if shop.bar >= shop.tube { fail Problem { message: "bar has to be thinner than tube" } }
  shop
}
