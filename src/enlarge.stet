// Enlarges an example toward the assembly's own size.
//
// Rounding its columns can break a tie, cross a threshold or exceed the limit on abstentions. So
// the larger electorate is checked like any other, and a smaller size is taken if it's no example.
import ./ballot { Ballot }
import ./columns { in_proportion }
import ./example { Example, contradiction_example, shows_contradiction, shows_unmet, unmet_example }
import ./formula { Answers }

pub fn enlarged_contradiction(found: Example, group: Ballot, full_size: Size) -> Example {
  proved require shows_contradiction(found, group)
  claim shows_contradiction(result, group) and result.statements == found.statements

  larger = largest_example(
    found,
    full_size,
    voters => contradiction_example(group, voters, found.statements),
  )

  // The new results may need fewer of the statements, but the finding has to quote the same ones.
  Example { ..larger, statements: found.statements }
}

pub fn enlarged_unmet(found: Example, group: Ballot, full_size: Size) -> Example {
  proved require shows_unmet(found, group)
  claim shows_unmet(result, group) and result.statements == found.statements

  largest_example(found, full_size, voters => unmet_example(group, voters, found.statements[0]))
}

// The example with the most voters, up to the full size, that `checked` accepts. An exact multiple
// needs no rounding, so that's always more than half of the full size.
fn largest_example(found: Example, full_size: Size, checked: fn([Answers]) -> Example?) -> Example {
  for size in reverse found.voters.size + 1..=full_size {
    if checked(in_proportion(found.voters, size)) is some(larger) { return larger }
  }

  found
}
