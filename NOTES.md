# Notes

## Open questions
None.

## Rules that must always hold
1. Every invented voter's votes belong to a consistent position, and no question of an example has
   more abstentions than the draft allows.
2. An example's tallies are exactly its voters' votes, and its results follow from those tallies, the
   thresholds and the quorums, with no rounding.
3. The results of a CONTRADICTION really contradict the statements that it quotes, and those of an
   UNMET really leave its statement unmet.
4. A question that would be skipped, or that misses its quorum, contributes no result.
5. An option is called impossible only if no result that fits together could adopt it.
6. Every condition that depends on a later vote is reported.
7. A group is never passed unless it was examined in full: if it's too large it's named as
   unchecked, and if it's passed, no electorate of the stated size contradicts itself on it,
   however its members abstain within the stated share.
8. Splitting a draft into groups keeps every question, condition and statement, with its meaning and
   its order. So if every group passes, the whole ballot is safe.
9. In a group that's examined in full, each separate contradiction has an example, and each
   impossible option is reported.
10. If a draft passes, no electorate of consistent voters within the limit gets results that meet
    the left side of a `requires` statement without meeting its right side, however its members
    abstain within the stated share.
11. In a group that's examined in full, each statement that can be left unmet has one UNMET example,
    unless a CONTRADICTION quotes it.
12. With or without `--full-size`, a draft has the same findings, quoting the same statements in the
    same order, and the same exit code.
13. A draft with one of the slips that README.md lists is refused, never passed.
14. Adding U+200E, U+200F or U+061C anywhere in a draft changes no answer.

## Other rules that a user would notice
- Examples are tried with 3 voters, then 2, then 4 and up. Two voters can only disagree by a tie.
  What a lone voter could leave unmet, or contradict by abstaining, is shown with three who agree.
- A group's UNMET findings follow its contradictions, in the order of the statements. Each names all
  of its statement's questions that have no result, on either side.
- An UNMET example's results may be contradictory too. It's left out only if a CONTRADICTION quotes
  its own statement.
- A contradiction gets no example of its own if it rests on all the statements that an earlier
  example quotes, or if its results include a smaller contradiction. If several sets of statements
  would each explain one, just one set is quoted. So mending one fault can bring another to light.
- Nobody in an example abstains on a skipped question, since that would be idle, unless it's
  `--full-size` that has the question skipped.
- An enlarged example is counted afresh, so a result may differ from the small example's. It still
  gets the full size if its results contradict the quoted statements, even without needing all of
  them, or for UNMET, leave its statement unmet.
- An invented voter's position covers only the questions of one group.
- If nobody can keep all of a group's statements, that's one finding, and the group has no examples.
- A test of a later vote counts as not met, so its question may also be reported as never asked.
- A condition that names its own question counts as depending on a later vote.
- Later votes are reported even in an unchecked group. If a search stops early, what it had found is
  reported too, and so are all of the group's impossible options.
- The searches for contradictions and for unmet requirements each have their own limit of work, and
  the second runs even if the first stops early. If both do, UNCHECKED gives only the first's reason.
- A tie for `most votes` is undecided.
- A threshold that two options could both meet is refused, and so is `most votes` with `otherwise`.
  The exception is a question with two options, one of which is its `otherwise`. Only the other is
  then held to the threshold, and `most votes` means more than half of the votes cast.
- `a excludes b and c` is refused as unclear. It has to be `b or c`, or `(b and c)`.
- `funding is levy or charge` is refused if `charge` is an option of `funding`, even if a question
  has that name too. Write `funding is charge` or `charge is yes`. The same goes after `and`.
- Names and labels ignore case. A name can't hold a space or any of `( ) , :`, and can't be `and`,
  `or`, `is`, `not`, `requires` or `excludes`.
- A label in a wording is found with any spacing, as in `ask  if :`. It's the end of a longer word
  if it runs on from a letter or digit of any script, even through `_`, but not through a hyphen. Its
  NAME has to be one that a question could have, so `The question is: why?` is fine.
- A comment begins after all of its leading `#` signs and spaces, so `## question charge:` is a
  commented-out question too.
- A share is above zero, with terms up to 1,000,000 or a percentage of up to four decimals.
  That goes for quorums and abstentions too, so `abstentions: at most 0%` is refused.
- A `default threshold:` of votes cast, or a `default quorum:`, needs `abstentions:` even if no
  question uses it. Those three lines may come in any order.
- A quorum is always a share of all voters, so `of votes cast` is refused there.
- Parentheses nest fewer than 200 deep.
- A line ends with LF, CR LF or CR. Any other line break, such as a word processor's, is refused in
  the middle of a line, even in a comment, and is ignored at either end of one.
- Only the first mistake in a draft is reported. A draft with no questions is refused.
- Control characters in a draft, and those that embed, override or isolate a direction of text, are
  printed as U+FFFD.
