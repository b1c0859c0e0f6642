// What each piece of a search's work costs, in the steps of its Budget.
//
// Take care: these numbers decide where a search stops, and so which groups are reported as
// unchecked, and what's found in them. Changing one changes the answers, and so does charging for
// something more or less often. budget.tests has the totals for a few drafts.
//
// A step is about one comparison or addition. The numbers are rough allowances, not measurements.
// The small ones are for allocating and hashing, so that many small pieces of work don't pass as
// free. The large ones are for what's kept, so that the limit on steps also keeps the memory small.

// The most that's spent on each search of one group, which usually takes a few seconds.
pub const max_steps = 2_000_000_000

// Finding the statements that a clash contradicts. Each position that has the clash's answers takes
// 64 steps to build, and 4 to test against each statement.
pub fn to_blame(positions: Size, statements: Size) -> Size { positions * (64 + 4 * statements) }

// Counting an electorate for a plan, and finding the plan's next aims. Each option's tally takes 8
// steps a voter. Each test in a formula can give an aim for each option, which takes 32 steps to
// build, and one to compare with each of the plan's aims.
pub fn to_find_aims(options: Size, voters: Size, tests: Size, aims: Size) -> Size {
  options * (8 * voters + tests * (32 + aims))
}

// Keeping a new plan until the search ends. It's 10,000 steps for the plan and the pool that it
// will get, and 100 for each aim that's copied into it.
pub fn to_keep_plan(aims: Size) -> Size { 10_000 + 100 * aims }

// Working out the points that some candidates give. Each takes a step for each demand, and 8 to
// look for an earlier one with the same points.
pub fn to_score(candidates: Size, demands: Size) -> Size { candidates * (demands + 8) }

// Comparing one candidate with each kind that's been kept, and then keeping it, need by need.
pub fn to_compare_kinds(kinds: Size, needs: Size) -> Size { (kinds + 1) * needs }

// Finding the limit on each pair of needs, which takes a step for each kind, and 16 to store.
pub fn to_limit_pairs(kinds: Size, needs: Size) -> Size { needs * needs * (kinds + 16) }

// Testing whether some needs are within reach. It's a step for each pair's limit, and 16 for the
// call and the limits on their totals.
pub fn to_test_reach(pair_limits: Size) -> Size { pair_limits + 16 }

// Trying to fill a seat. It's 200 steps to remember the attempt in case it's a dead end, 8 to copy
// and hash each need, and one to look at each kind.
pub fn to_try_seat(kinds: Size, needs: Size) -> Size { 200 + 8 * needs + kinds }

// One turn of the simplex method, which is a step for each cell of its table. The 16 further rows
// and 8 further columns allow for setting up the table, choosing the pivot and starting each row.
pub fn to_pivot(kinds: Size, needs: Size) -> Size { (kinds + 16) * (needs + 8) }

// Counting a question's votes, and then deciding it with one more vote for each option.
pub fn to_recount(options: Size, voters: Size) -> Size { options * (voters + options) }

// Comparing one voter's votes with every consistent position.
pub fn to_match_positions(positions: Size, questions: Size) -> Size { positions * questions }
