// Fills a number of seats so that several needs are all met. Each kind of voter gives some points
// toward each need, and may take any number of seats.
part proofs/seating

import ./budget { Budget }
import ./charges
import ./weights { most_demanding }

// What one voter gives toward each need.
pub type Points = List<u8>

// A limit on the points that any one voter gives toward two needs together. They may be the same.
data PairLimit { first: Size, second: Size, points: Int }

// A limit on the points that any one voter gives in all, if those toward each need are weighted.
data WeightedLimit { weights: List<Size>, points: Int }

pub spec fn toward(points: [u8], need: Int) -> Int { points.get(need) else 0 }

pub spec fn meet(seated: [Points], needs: [Size]) -> Bool {
  every at, need in needs { seated.sum(points => toward(points, at)) >= need }
}

pub spec fn matches(kind: [u8], other: [u8]) -> Bool {
  every at, points in kind { points >= toward(other, at) }
}

pub spec fn are_among(seated: [Points], kinds: [Points]) -> Bool {
  every points in seated { kinds.has(points) }
}

// Whether every way to fill the seats with these kinds leaves a need unmet.
pub spec fn is_out_of_reach(kinds: [Points], needs: [Size], seats: Int) -> Bool {
  every seated: List<Points> {
    not (seated.size == seats and are_among(seated, kinds) and meet(seated, needs))
  }
}

spec fn is_limit(limit: PairLimit, kinds: [Points]) -> Bool {
  every kind in kinds {
    toward(kind, limit.first) + toward(kind, limit.second) <= limit.points
  }
}

spec fn is_weighted_limit(limit: WeightedLimit, kinds: [Points]) -> Bool {
  every kind in kinds {
    weighted_points(kind, limit.weights, limit.weights.size) <= limit.points
  }
}

pub type Kinds {
  pub readonly kinds: List<Points>,
  pair_limits: List<PairLimit>,
  total_limit: WeightedLimit,
}
  claim every limit in @pair_limits { is_limit(limit, @kinds) }
  claim is_weighted_limit(@total_limit, @kinds)

// Keeps just the kinds that are worth seating: those that no other kind matches on every need.
pub fn Kinds.new(candidates: [Points], edit budget: Budget) -> Kinds {
  require not candidates.is_empty()
  claim if succeeds {
    every candidate in candidates {
      any kind in result.kinds { matches(kind, candidate) }
    }
  }

  claim if succeeds { are_among(result.kinds, candidates) }

  need_count = candidates[0].size
  var kinds = List<Points>()
  best_first = candidates.sorted_by(points => -total(points))
  for at, candidate in best_first {
    invariant every earlier in best_first[..at] {
      any kind in kinds { matches(kind, earlier) }
    }

    budget.spend(charges.to_compare_kinds(kinds.size, need_count))
    if not kinds.any(kind => gives_as_much(kind, candidate)) { kinds.push(candidate) }
  }

  budget.spend(charges.to_limit_pairs(kinds.size, need_count))
  total_limit = WeightedLimit.new(kinds, List.filled(need_count, Size(1)))
  Kinds { kinds, pair_limits: pair_limits_of(kinds, need_count), total_limit }
}

fn pair_limits_of(kinds: [Points], need_count: Size) -> List<PairLimit> {
  claim every limit in result { is_limit(limit, kinds) }

  var pair_limits = List<PairLimit>()
  for first in 0..need_count {
    for second in first..need_count {
      var points = 0
      for kind in kinds { points = max(points, Int(kind[first]) + kind[second]) }
      pair_limits.push(PairLimit { first, second, points })
    }
  }

  pair_limits
}

fn WeightedLimit.new(kinds: [Points], take weights: List<Size>) -> WeightedLimit {
  claim is_weighted_limit(result, kinds)

  var points = 0
  for kind in kinds {
    var given = 0
    for at, weight in weights {
      invariant given == weighted_points(kind, weights, at)

      given += weight * kind[at]
    }

    points = max(points, given)
  }

  WeightedLimit { weights, points }
}

fn WeightedLimit.allows(self, needs: [Size], seats: Size) -> Bool {
  claim every kinds: List<Points> {
    if is_weighted_limit(self, kinds) { result or is_out_of_reach(kinds, needs, seats) }
  }

  var needed = 0
  for at, weight in @weights {
    invariant at <= needs.size and needed == weighted_needs(needs, @weights, at)

    needed += weight * needs[at]
  }

  prove every kinds: List<Points> {
    if is_weighted_limit(self, kinds) {
      needed <= seats * @points or is_out_of_reach(kinds, needs, seats)
    }
  } by {
    weighted_total_is_limited(kinds, self, needs, seats)
  }

  needed <= seats * @points
}

fn total(points: [u8]) -> Int { points.sum(point => Int(point)) }

fn gives_as_much(kind: [u8], other: [u8]) -> Bool {
  claim if result { matches(kind, other) }

  for at, points in kind {
    if points < other[at] { return false }
  }

  true
}

// Returns the kind in each seat, or none if the needs can't be met with that many seats.
//
// With `reweighs`, the needs that remain are weighed again after each wrong turn. That finds the
// same seating, but takes more steps on easy needs and far fewer on tight ones.
pub fn Kinds.seat(
  self,
  needs: [Size],
  seats: Size,
  reweighs: Bool,
  edit budget: Budget,
) -> List<Points>? {
  claim if succeeds and result is none { is_out_of_reach(@kinds, needs, seats) }

  budget.spend(charges.to_test_reach(@pair_limits.size))
  if not @is_within_reach(needs, seats) { return none }

  // Without this limit, showing that there's no seating can take a step for every possible tally.
  tightest = @tightest_limit(needs, edit budget)
  var dead_ends = Set<(Size, List<Size>)>()
  @fill(needs, seats, tightest, reweighs, edit dead_ends, edit budget)
}

fn Kinds.tightest_limit(self, needs: [Size], edit budget: Budget) -> WeightedLimit {
  claim if succeeds { is_weighted_limit(result, @kinds) }

  WeightedLimit.new(@kinds, most_demanding(@kinds, needs, edit budget))
}

// `dead_ends` also has the attempts that are still under way, but those have more seats.
fn Kinds.fill(
  self,
  needs: [Size],
  seats: Size,
  tightest: WeightedLimit,
  reweighs: Bool,
  edit dead_ends: Set<(Size, List<Size>)>,
  edit budget: Budget,
) -> List<Points>? {
  proved require is_weighted_limit(tightest, @kinds)
  proved require every tried in dead_ends {
    tried.0 > seats or is_out_of_reach(@kinds, tried.1, tried.0)
  }

  claim if succeeds and result is none { is_out_of_reach(@kinds, needs, seats) }
  claim if succeeds and result is none {
    every tried in dead_ends {
      (old dead_ends).has(tried) or is_out_of_reach(@kinds, tried.1, tried.0)
    }
  }

  budget.spend(charges.to_test_reach(@pair_limits.size))
  greatest = needs.find_max_by(need => need) else return List.filled(seats, @kinds[0])
  if needs[greatest] == 0 { return List.filled(seats, @kinds[0]) }
  if not tightest.allows(needs, seats) or not @is_within_reach(needs, seats) { return none }

  budget.spend(charges.to_try_seat(@kinds.size, needs.size))
  if not dead_ends.add((seats, copy needs)) { return none }

  // Somebody has to help with the greatest need, and the order of the seats doesn't matter.
  var rest = copy needs, reweighed: WeightedLimit? = none
  spec with_this = dead_ends
  for index, kind in @kinds {
    invariant every tried in dead_ends {
      with_this.has(tried) or is_out_of_reach(@kinds, tried.1, tried.0)
    }

    invariant every earlier in @kinds[..index] {
      toward(earlier, greatest) == 0 or is_of_no_use(earlier, @kinds, needs, seats)
    }

    if kind[greatest] == 0 { continue }
    for at, need in needs { rest[at] = max(need - kind[at], 0) }

    if @fill(rest, seats - 1, reweighed else tightest, reweighs, edit dead_ends, edit budget)
        is some(others) {
      return others + [kind]
    }

    proof rest_is_out_of_reach(kind, @kinds, needs, rest, seats)
    if reweighs and reweighed is none {
      limit = @tightest_limit(needs, edit budget)
      if not limit.allows(needs, seats) { return none }
      reweighed = limit
    }
  }

  none
}

// A quick test that only ever says no when the needs can't be met.
fn Kinds.is_within_reach(self, needs: [Size], seats: Size) -> Bool {
  claim result or is_out_of_reach(@kinds, needs, seats)

  prove every limit in @pair_limits {
    if limit.first < needs.size and limit.second < needs.size {
      needs[limit.first] + needs[limit.second] <= seats * limit.points
        or is_out_of_reach(@kinds, needs, seats)
    }
  }

  @total_limit.allows(needs, seats)
    and @pair_limits.all(limit => needs[limit.first] + needs[limit.second] <= seats * limit.points)
}
