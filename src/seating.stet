// Fills a number of seats so that several needs are all met. Each kind of voter gives some points
// toward each need, and may take any number of seats.
import ./budget { Budget }

// What one voter gives toward each need.
pub type Points = List<u8>

// Remembering a dead end costs this many steps beyond its size, which keeps the memory small.
const steps_to_remember = 200

// A limit on the points that any one voter gives toward two needs together. They may be the same.
data PairLimit { first: Size, second: Size, points: Int }

pub type Kinds { pub readonly kinds: List<Points>, pair_limits: List<PairLimit>, total_limit: Int }

// Keeps just the kinds that are worth seating: those that no other kind matches on every need.
pub fn Kinds.new(candidates: [Points], edit budget: Budget) -> Kinds {
  require not candidates.is_empty()

  need_count = candidates[0].size
  var kinds = List<Points>()
  for candidate in candidates.sorted_by(points => -total(points)) {
    budget.spend((kinds.size + 1) * need_count)
    if not kinds.any(kind => gives_as_much(kind, candidate)) { kinds.push(candidate) }
  }

  budget.spend(need_count * need_count * (kinds.size + 16))
  var pair_limits = List<PairLimit>()
  for first in 0..need_count {
    for second in first..need_count {
      var points = 0
      for kind in kinds { points = max(points, Int(kind[first]) + kind[second]) }
      pair_limits.push(PairLimit { first, second, points })
    }
  }

  Kinds { kinds, pair_limits, total_limit: total(kinds[0]) }
}

fn total(points: [u8]) -> Int { points.sum(point => Int(point)) }

fn gives_as_much(kind: [u8], other: [u8]) -> Bool {
  for at, points in kind {
    if points < other[at] { return false }
  }

  true
}

// Returns the kind in each seat, or none if the needs can't be met with that many seats.
pub fn Kinds.seat(self, needs: [Size], seats: Size, edit budget: Budget) -> List<Points>? {
  var dead_ends = Set<(Size, List<Size>)>()
  @fill(needs, seats, edit dead_ends, edit budget)
}

fn Kinds.fill(
  self,
  needs: [Size],
  seats: Size,
  edit dead_ends: Set<(Size, List<Size>)>,
  edit budget: Budget,
) -> List<Points>? {
  budget.spend(@pair_limits.size + 16)
  greatest = needs.find_max_by(need => need) else panic("there's at least one need")
  if needs[greatest] == 0 { return List.filled(seats, @kinds[0]) }
  if not @is_within_reach(needs, seats) { return none }

  budget.spend(steps_to_remember + 8 * needs.size + @kinds.size)
  if not dead_ends.add((seats, copy needs)) { return none }

  // Somebody has to help with the greatest need, and the order of the seats doesn't matter.
  var rest = copy needs
  for kind in @kinds {
    if kind[greatest] == 0 { continue }
    for at, need in needs { rest[at] = max(need - kind[at], 0) }
    if @fill(rest, seats - 1, edit dead_ends, edit budget) is some(others) {
      return others + [kind]
    }
  }

  none
}

// A quick test that only ever says no when the needs can't be met.
fn Kinds.is_within_reach(self, needs: [Size], seats: Size) -> Bool {
  needs.sum() <= seats * @total_limit
    and @pair_limits.all(limit => needs[limit.first] + needs[limit.second] <= seats * limit.points)
}
