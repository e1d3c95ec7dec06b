// Shows that comparing averages by cross-multiplying puts them in order.
part of matching

// How far the average gap is from `gap`, times the number of gaps.
spec fn miss(bays: Tally, room: Int, gap: Int) -> Int {
  (room - bays.metal - gap * bays.count).abs()
}

proof fn compares_misses(one: Tally, other: Tally, room: Int, gap: Int) {
  spec (first, second) = (miss(one, room, gap) * other.count, miss(other, room, gap) * one.count)

  require one.count > 0 and other.count > 0

  claim matches_as_well(one, other, room, gap)
    == (first < second or (first == second and one.count <= other.count))
}

proof fn beats_earlier(next: Tally, best: Tally, earlier: Tally, room: Int, gap: Int) {
  require next.count >= best.count > 0 and earlier.count > 0
  claim if not matches_as_well(best, next, room, gap)
      and matches_as_well(best, earlier, room, gap) {
    matches_as_well(next, earlier, room, gap)
  }

  compares_misses(best, next, room, gap)
  compares_misses(best, earlier, room, gap)
}

// What beats the best so far beats all that it did.
proof fn prefers_in_order(search: Search, best: Int, next: Int) {
  require 0 <= best <= next and search.fewest.count > 0 and search.section.count > 0
  claim search.prefers(next, next)
  claim every earlier in 0..next {
    if not search.prefers(best, next) and search.prefers(best, earlier) {
      search.prefers(next, earlier)
    }
  } by {
    beats_earlier(
      search.tally(next),
      search.tally(best),
      search.tally(earlier),
      search.room,
      search.gap,
    )
  }
}
