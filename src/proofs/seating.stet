// Why the search for a seating may give up where it does.
part of seating

// Whether no seating that meets the needs has this kind in it.
spec fn is_of_no_use(kind: Points, kinds: [Points], needs: [Size], seats: Int) -> Bool {
  every seated: List<Points> {
    not (seated.size == seats
      and are_among(seated, kinds)
      and meet(seated, needs)
      and seated.has(kind))
  }
}

proof fn rest_is_out_of_reach(
  kind: Points,
  kinds: [Points],
  needs: [Size],
  rest: [Size],
  seats: Int,
) {
  require rest.size == needs.size
  require every at in 0..needs.size { rest[at] == max(needs[at] - toward(kind, at), 0) }
  require is_out_of_reach(kinds, rest, seats - 1)
  claim is_of_no_use(kind, kinds, needs, seats)

  prove every seated: List<Points> {
    if seated.size == seats and are_among(seated, kinds) and meet(seated, needs) {
      not seated.has(kind)
    }
  } by {
    if seated.find(kind) is some(seat) {
      others = seated.without(seat)
      prove every at, need in rest { others.sum(points => toward(points, at)) >= need }
    }
  }
}

// What one voter gives toward the first so many needs, with their weights.
spec fn weighted_points(points: [u8], weights: [Size], count: Int) -> Int {
  if count <= 0 { return 0 }
  weighted_points(points, weights, count - 1)
    + (weights.get(count - 1) else 0) * toward(points, count - 1)
}

spec fn weighted_needs(needs: [Size], weights: [Size], count: Int) -> Int {
  if count <= 0 { return 0 }
  weighted_needs(needs, weights, count - 1)
    + (weights.get(count - 1) else 0) * (needs.get(count - 1) else 0)
}

proof fn weighted_total_is_limited(
  kinds: [Points],
  limit: WeightedLimit,
  needs: [Size],
  seats: Int,
) {
  require is_weighted_limit(limit, kinds), limit.weights.size <= needs.size
  claim weighted_needs(needs, limit.weights, limit.weights.size) <= seats * limit.points
    or is_out_of_reach(kinds, needs, seats)

  count = limit.weights.size
  prove every seated: List<Points> {
    if seated.size == seats and are_among(seated, kinds) and meet(seated, needs) {
      weighted_needs(needs, limit.weights, count) <= seats * limit.points
    }
  } by {
    needs_sum(seated, needs, limit.weights, count)
    sum_bounds(seated, points => weighted_points(points, limit.weights, count), 0, limit.points)
  }
}

proof fn needs_sum(seated: [Points], needs: [Size], weights: [Size], count: Int) {
  require meet(seated, needs), 0 <= count <= weights.size <= needs.size
  claim weighted_needs(needs, weights, count)
    <= seated.sum(points => weighted_points(points, weights, count))

  if count > 0 {
    needs_sum(seated, needs, weights, count - 1)
    one_more_need(seated, weights, count - 1)
  }
}

proof fn one_more_need(seated: [Points], weights: [Size], at: Int) {
  require 0 <= at < weights.size
  claim seated.sum(points => weighted_points(points, weights, at + 1))
    == seated.sum(points => weighted_points(points, weights, at))
      + weights[at] * seated.sum(points => toward(points, at))

  if seated.size > 0 { one_more_need(seated[..seated.size - 1], weights, at) }
}
