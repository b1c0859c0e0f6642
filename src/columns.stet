// Grows an example's columns of voters in proportion.
import ./formula { Answers }

// Each column gets its share of the total, rounded down. The voters left over go one each to the
// columns that lost the most by that, leftmost first among equals.
fn apportion(sizes: [Size], total: Size) -> List<Size> {
  require sizes.sum() > 0

  whole = sizes.sum()
  var shares = sizes.map(size => Size(size * total / whole))
  var losses = sizes.map(size => size * total % whole)
  for _ in shares.sum()..total {
    at = losses.find_max_by(loss => loss) else panic("there's a column")
    shares[at] += 1
    losses[at] -= whole
  }

  shares
}

// So many voters, in the same columns. A column is a run of voters who agree on everything.
pub fn in_proportion(voters: [Answers], total: Size) -> List<Answers> {
  require not voters.is_empty()

  columns = voters.chunks_by(voter => voter)
  var grown = List<Answers>()
  for at, size in apportion(columns.map(column => column.size), total) {
    grown.grow_by(size, columns[at][0])
  }

  grown
}
