// Shows that comparing averages by cross-multiplying puts them in order.
part of matching

// How far the average gap is from `target_gap`, times the number of gaps.
spec fn miss(bays: Tally, room: Int, target_gap: Int) -> Int {
  (room - bays.metal - target_gap * bays.count).abs()
}

proof fn compares_misses(one: Tally, other: Tally, room: Int, target_gap: Int) {
  spec (first, second) =
    (miss(one, room, target_gap) * other.count, miss(other, room, target_gap) * one.count)

  require one.count > 0 and other.count > 0

  claim matches_as_well(one, other, room, target_gap)
    == (first < second or (first == second and one.count <= other.count))
}

proof fn beats_earlier(next: Tally, best: Tally, earlier: Tally, room: Int, target_gap: Int) {
  require next.count >= best.count > 0 and earlier.count > 0
  claim if not matches_as_well(best, next, room, target_gap)
      and matches_as_well(best, earlier, room, target_gap) {
    matches_as_well(next, earlier, room, target_gap)
  }

  compares_misses(best, next, room, target_gap)
  compares_misses(best, earlier, room, target_gap)
}

// What beats the best so far beats all that it did.
proof fn prefers_in_order(search: Search, best: Int, next: Int) {
  require 0 <= best <= next and search.fewest.count > 0 and search.section.count > 0
  claim search.prefers(next, next)
  claim every earlier in 0..next {
    if not search.prefers(best, next) and search.prefers(best, earlier) {
      search.prefers(next, earlier)
    }
  } by {
    beats_earlier(
      search.tally(next),
      search.tally(best),
      search.tally(earlier),
      search.room,
      search.target_gap,
    )
  }
}
