// Splits one row or column of a drawing into the pieces that lie along it.

// What a cell means for the line that's being followed. At a `cut` the line stops against
// something, and any metal on the far side is another piece.
pub type Step = empty | metal | cut

// A piece's first and last cell.
pub data Run { from: Int, to: Int }

// Says whether there's metal from this cell to the next.
pub spec fn is_linked(steps: [Step], at: Int) -> Bool {
  0 <= at < steps.size - 1 and steps[at] != :empty and steps[at + 1] != :empty
}

// Says whether there's uncut metal here, which goes on at both sides.
pub spec fn is_unbroken(steps: [Step], at: Int) -> Bool {
  is_linked(steps, at - 1) and is_linked(steps, at) and steps[at] == :metal
}

pub fn runs(steps: [Step]) -> List<Run> {
  claim every run in result { 0 <= run.from < run.to < steps.size }

  // The pieces cover the metal that's drawn and nothing else, and no two of them overlap.
  claim every at in 0..steps.size {
    is_linked(steps, at) == any run in result { run.from <= at < run.to }
  }

  claim every i in 1..result.size { result[i - 1].to <= result[i].from }

  // A piece is neither broken nor joined to another.
  claim every at in 0..steps.size {
    is_unbroken(steps, at) == any run in result { run.from < at < run.to }
  }

  claim every run in result {
    not is_unbroken(steps, run.from) and not is_unbroken(steps, run.to)
  }

  claim every later, run in result {
    every i in 0..later { result[i].to <= run.from }
  }

  var found = List<Run>(), from = 0
  for at, step in steps {
    invariant 0 <= from <= max(at - 1, 0) and not is_unbroken(steps, from)
    invariant every k in from + 1..at { is_unbroken(steps, k) }
    invariant every run in found { 0 <= run.from < run.to <= from }
    invariant every k in 0..from {
      is_linked(steps, k) == any run in found { run.from <= k < run.to }
    }

    invariant every k in 0..from {
      is_unbroken(steps, k) == any run in found { run.from < k < run.to }
    }

    comes_in = at > 0 and step != :empty and steps[at - 1] != :empty
    goes_out = at + 1 < steps.size and step != :empty and steps[at + 1] != :empty
    if step == :metal and comes_in and goes_out { continue }
    if comes_in { found.push(Run { from, to: at }) }
    from = at
  }

  found
}

expect runs([:metal, :metal, :metal]) == [Run { from: 0, to: 2 }]
expect runs([:metal, :cut, :metal]) == [Run { from: 0, to: 1 }, Run { from: 1, to: 2 }]

expect runs([:empty, :cut, :metal, :empty, :metal, :metal])
  == [Run { from: 1, to: 2 }, Run { from: 4, to: 5 }]
