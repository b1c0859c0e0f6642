// What the searches for contradictions and for unmet requirements have in common.
import ./example { Example }

pub type MaxVoters = Int where 3 <= it <= 1000

// If the search ran out of steps, `stopped_at` is the size of the electorates that it was trying.
pub data Findings { examples: List<Example> = [], stopped_at: Size? = none }

// One voter gets the same results as several who agree. Two can only disagree by a tie, which makes
// a less telling example, so three come first.
pub fn sizes_to_try(max_voters: MaxVoters) -> List<Size> {
  claim every size in 2..=max_voters { result.has(size) }

  var sizes: List<Size> = [3, 2]
  for size in 4..=max_voters { sizes.push(size) }
  sizes
}
