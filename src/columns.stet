// Grows an example's columns of voters in proportion.
import ./formula { Answers }

// Whether each column has its exact share of the total, rounded down or one more than that.
spec fn are_rounded(shares: [Size], sizes: [Size], whole: Int, total: Int) -> Bool {
  whole > 0
    and shares.size == sizes.size
    and every at, size in sizes { 0 <= shares[at] - size * total / whole <= 1 }
}

// Whether each column that has one more lost more by rounding down than any that doesn't, or lost
// as much and is to its left.
spec fn favor_the_losers(shares: [Size], sizes: [Size], whole: Int, total: Int) -> Bool {
  whole > 0 and shares.size == sizes.size and every raised, size in sizes {
    every other, other_size in sizes {
      if shares[raised] > size * total / whole and shares[other] == other_size * total / whole {
        size * total % whole > other_size * total % whole
          or (size * total % whole == other_size * total % whole and raised < other)
      }
    }
  }
}

// Each column gets its share of the total, rounded down. The voters left over go one each to the
// columns that lost the most by that, leftmost first among equals.
fn apportion(sizes: [Size], total: Size) -> List<Size> {
  require sizes.sum() > 0
  claim result.sum() == total
  claim are_rounded(result, sizes, sizes.sum(), total)
  claim favor_the_losers(result, sizes, sizes.sum(), total)

  whole = sizes.sum()
  var shares = sizes.map(size => Size(size * total / whole))
  var losses = sizes.map(size => size * total % whole)
  proof losses_add_up(sizes, shares, losses, whole, total)
  for given in shares.sum()..total {
    // While a voter is left over, some column is still short of its exact share.
    invariant shares.sum() == given and losses.sum() == (total - given) * whole
    invariant are_rounded(shares, sizes, whole, total) and losses.size == sizes.size
    invariant every at, size in sizes {
      losses[at] == size * total % whole - if shares[at] > size * total / whole { whole } else { 0 }
    }

    invariant favor_the_losers(shares, sizes, whole, total)

    at = losses.find_max_by(loss => loss) else panic("there's a column")
    prove losses[at] > 0
    shares[at] += 1
    losses[at] -= whole
  }

  shares
}

// What the columns lose by rounding down is what's left over.
proof fn losses_add_up(sizes: [Size], shares: [Size], losses: [Int], whole: Int, total: Int) {
  require shares.size == sizes.size and losses.size == sizes.size
  require every at, size in sizes { losses[at] == size * total - shares[at] * whole }
  claim losses.sum() == sizes.sum() * total - shares.sum() * whole

  if sizes.size > 0 {
    last = sizes.size - 1
    losses_add_up(sizes[..last], shares[..last], losses[..last], whole, total)
  }
}

// So many voters, in the same columns. A column is a run of voters who agree on everything.
pub fn in_proportion(voters: [Answers], total: Size) -> List<Answers> {
  require not voters.is_empty()
  claim result.size == total

  columns = voters.chunks_by(voter => voter)
  var grown = List<Answers>()
  for at, size in apportion(columns.map(column => column.size), total) {
    grown.grow_by(size, columns[at][0])
  }

  grown
}
