// Why the search for a seating may give up where it does.
part of seating

// Whether no seating that meets the needs has this kind in it.
spec fn is_of_no_use(kind: Points, kinds: [Points], needs: [Size], seats: Int) -> Bool {
  every seated: List<Points> {
    not (seated.size == seats
      and are_among(seated, kinds)
      and meet(seated, needs)
      and seated.has(kind))
  }
}

proof fn rest_is_out_of_reach(
  kind: Points,
  kinds: [Points],
  needs: [Size],
  rest: [Size],
  seats: Int,
) {
  require rest.size == needs.size
  require every at in 0..needs.size { rest[at] == max(needs[at] - toward(kind, at), 0) }
  require is_out_of_reach(kinds, rest, seats - 1)
  claim is_of_no_use(kind, kinds, needs, seats)

  prove every seated: List<Points> {
    if seated.size == seats and are_among(seated, kinds) and meet(seated, needs) {
      not seated.has(kind)
    }
  } by {
    if seated.find(kind) is some(seat) {
      others = seated.without(seat)
      prove every at, need in rest { others.sum(points => toward(points, at)) >= need }
    }
  }
}

proof fn pair_is_limited(kinds: [Points], limit: PairLimit, needs: [Size], seats: Int) {
  require is_limit(limit, kinds), limit.first < needs.size, limit.second < needs.size
  claim needs[limit.first] + needs[limit.second] <= seats * limit.points
    or is_out_of_reach(kinds, needs, seats)
}

proof fn total_is_limited(kinds: [Points], limit: Int, needs: [Size], seats: Int) {
  require every kind in kinds { kind.sum(point => Int(point)) <= limit }
  claim needs.sum() <= seats * limit or is_out_of_reach(kinds, needs, seats)

  prove every seated: List<Points> {
    if seated.size == seats and are_among(seated, kinds) and meet(seated, needs) {
      needs.sum() <= seats * limit
    }
  } by {
    needs_sum(seated, needs, needs.size)
    sum_bounds(seated, points => toward_first(points, needs.size), 0, limit)
  }
}

// What one voter gives toward the first so many needs.
spec fn toward_first(points: [u8], count: Int) -> Int {
  claim result == points[..count.clamp(0, points.size)].sum(point => Int(point))
  claim 0 <= result <= points.sum(point => Int(point))

  if count <= 0 { 0 } else { toward_first(points, count - 1) + toward(points, count - 1) }
}

proof fn needs_sum(seated: [Points], needs: [Size], count: Int) {
  require meet(seated, needs), 0 <= count <= needs.size
  claim needs[..count].sum() <= seated.sum(points => toward_first(points, count))

  if count > 0 { needs_sum(seated, needs, count - 1) }
}
