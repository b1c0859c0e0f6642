type Point = u8 where it <= 2
type Need = Int where 0 <= it <= 7
type Seats = Int where 0 <= it <= 4

fn seated(
  candidates: [Points],
  needs: [Size],
  seats: Size,
  steps: Size = 1_000_000_000,
  reweighs: Bool = false,
) -> List<Points>? {
  var budget = Budget.new(steps)
  Kinds.new(candidates, edit budget).seat(needs, seats, reweighs, edit budget)
}

// Tries every kind in every seat.
fn can_meet(candidates: [Points], needs: [Int], seats: Int) -> Bool {
  if seats == 0 { return needs.all(need => need <= 0) }
  candidates.any(
    kind => can_meet(candidates, List.filled_by(needs.size, at => needs[at] - kind[at]), seats - 1)
  )
}

test "seats are filled exactly when trying everything fills them" (
  drawn: [[Point; 4]; 5],
  drawn_needs: [Need; 4],
  seats: Seats,
) {
  candidates: List<Points> = drawn.map(points => points.map(point => u8(point)))
  needs = drawn_needs.map(need => Size(need))
  found = seated(candidates, needs, seats)
  expect (found is not none) == can_meet(candidates, drawn_needs.map(need => Int(need)), seats)
  expect seated(candidates, needs, seats, reweighs: true) == found

  kinds = found else return
  expect kinds.size == seats and kinds.all(kind => candidates.has(kind))
  for at, need in needs { expect kinds.sum(kind => Int(kind[at])) >= need }
}

const two_of_three: List<Points> = [[1, 1, 0], [1, 0, 1], [0, 1, 1]]

test "three needs of two thirds each just fit" {
  expect seated(two_of_three, [200, 200, 200], 300) is not none
  expect seated(two_of_three, [200, 200, 201], 300) is none
}

test "a search that runs out of steps gives no answer" {
  expect seated(two_of_three, [200, 200, 200], 300, steps: 1000) fails budget.OutOfSteps {}
}
