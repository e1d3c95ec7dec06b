// Shows that two leaves which share the air by their numbers of gaps have gaps that match.
part of pair

proof fn wraps_around(bays: Int, n: Int, at: Int) {
  require n >= 0 and 0 <= at < bays
  claim (n * bays + at) % bays == at
}

// The columns up to the end of copy number `n` have the metal of that many copies.
proof fn sums_copies(
  section: Section,
  drawn: [Column],
  copies: Int,
  columns: [Column],
  shop: Shop,
  n: Int,
) {
  spec (first, last) = (section.first, section.last)

  require last < drawn.size and section.repeats_columns(drawn, copies, columns)
  require copies >= 1 and 0 <= n <= copies
  decreases n

  claim metal_in(columns[..first + section.shift(n)], shop)
    == metal_in(drawn[..first], shop) + n * metal_in(drawn[first..last], shop)

  if n > 0 {
    sums_copies(section, drawn, copies, columns, shop, n - 1)
    (start, end) = (first + section.shift(n - 1), first + section.shift(n))
    prove every at in 0..last - first { section.source(copies, start + at) == first + at } by {
      wraps_around(last - first, n - 1, at)
    }

    prove columns[start..end] == drawn[first..last]
  }
}

proof fn sums_metal(section: Section, drawn: Gate, copies: Int, columns: [Column], shop: Shop) {
  require section.suits(drawn)
    and copies >= 1
    and section.repeats_columns(drawn.columns, copies, columns)
  claim metal_in(columns, shop) == bays_with(drawn, section, shop, copies).metal

  sums_copies(section, drawn.columns, copies, columns, shop, copies)
  prove columns[section.first + section.shift(copies)..] == drawn.columns[section.last..]
}

// A gap that's less than a millimeter from the average is that average, rounded one way or the
// other.
proof fn rounds_gaps(plan: Plan, least: Int) {
  spec gaps = plan.fit.spans.size - 1

  require least * gaps
    <= width_of(plan) - metal_in(plan.fit.gate.columns, plan.shop)
    <= (least + 1) * gaps

  claim every at in 0..gaps { least <= gap_after(plan.fit.spans, at) <= least + 1 }
}

proof fn equal_leaves_match(plan: Plan) {
  claim have_matching_gaps(plan.fit.spans, plan.fit.spans)

  air = width_of(plan) - metal_in(plan.fit.gate.columns, plan.shop)
  rounds_gaps(plan, air.floor_div(plan.fit.spans.size - 1))
}

spec fn is_built_for(drawn: Gate, section: Section, leaf: Leaf, plan: Plan) -> Bool {
  leaf.copies >= 1
    and width_of(plan) == leaf.width
    and section.repeats_columns(drawn.columns, leaf.copies, plan.fit.gate.columns)
}

proof fn unequal_leaves_match(
  drawn: Gate,
  section: Section,
  one: Leaf,
  left: Plan,
  other: Leaf,
  right: Plan,
) {
  require section.suits(drawn) and identical(left.shop, right.shop)
  require is_built_for(drawn, section, one, left) and is_built_for(drawn, section, other, right)

  spec (left_bays, right_bays) = (
    bays_with(drawn, section, left.shop, one.copies),
    bays_with(drawn, section, left.shop, other.copies),
  )

  require shares_air(left_bays, one.width, right_bays, other.width)

  claim have_matching_gaps(left.fit.spans, right.fit.spans)

  // Each leaf has the metal that the split counted on, and so the air too.
  sums_metal(section, drawn, one.copies, left.fit.gate.columns, left.shop)
  sums_metal(section, drawn, other.copies, right.fit.gate.columns, right.shop)
  air = one.width - left_bays.metal + other.width - right_bays.metal
  least = air.floor_div(left_bays.count + right_bays.count)
  rounds_gaps(left, least)
  rounds_gaps(right, least)
}
