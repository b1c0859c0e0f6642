# Notes

## Open questions
None.

## Rules that must always hold
1. Every example is real. Each voter's votes belong to a consistent position, and no question has
   more abstentions than the draft allows. The tallies are exactly those votes, and the results
   follow from the tallies, the thresholds and the quorums, with no rounding.
2. The results of a CONTRADICTION really contradict the statements that it quotes, and those of an
   UNMET really leave its statement unmet.
3. A question that would be skipped, or that misses its quorum, contributes no result.
4. An option is called impossible only if no result that fits together could adopt it.
5. Every condition that depends on a later vote is reported, even in an unchecked group.
6. Splitting a draft into groups keeps every question, condition and statement, with its meaning and
   its order.
7. A group that wasn't examined in full is named as unchecked, and never passed. If a draft passes,
   no electorate of consistent voters within the limit contradicts itself on the whole ballot, or
   meets the left side of a `requires` statement without its right side, however its members abstain
   within the stated share.
8. In a group that's examined in full, each impossible option is reported, and each separate
   contradiction has an example. Each statement that can be left unmet has one UNMET example, unless
   a CONTRADICTION quotes it.
9. With or without `--full-size`, a draft has the same findings, quoting the same statements in the
   same order, and the same exit code.
10. A draft with one of the slips that README.md lists is refused, never passed.
11. Adding U+200E, U+200F or U+061C anywhere in a draft changes no answer.

## Other rules that a user would notice

### The report
- No example has a lone voter. What one could leave unmet, or contradict by abstaining, is shown
  with three, who needn't vote alike: one of them may vote where the other two abstain.
- A group's UNMET findings follow its contradictions. Each names all of its statement's questions
  that have no result, on either side. Its results may be contradictory too.
- A contradiction gets no example of its own if it rests on all the statements that an earlier
  example quotes, or if its results include a smaller contradiction. If several sets of statements
  would each explain one, just one set is quoted.
- Nobody in an example abstains on a skipped question, unless it's `--full-size` that has the
  question skipped.
- An enlarged example is counted afresh, so a result may differ from the small example's. A
  contradiction still gets the full size if its new results don't need all of the quoted statements.
- If nobody can keep all of a group's statements, that's one finding, and the group has no examples.
- A test of a later vote counts as not met, so its question may also be reported as never asked. A
  condition that names its own question counts as depending on a later vote.
- If a search stops early, all of the group's impossible options are still reported. The search for
  unmet requirements runs even if the one for contradictions stops early. If both do, UNCHECKED gives
  only the reason for the contradictions.
- Control characters in a draft, and those that embed, override or isolate a direction of text, are
  printed as U+FFFD.

### Thresholds and shares
- A tie for `most votes` is undecided.
- A threshold that two options could both meet is refused, and so is `most votes` with `otherwise`.
  The exception is a question with two options, one of which is its `otherwise`. Only the other is
  then held to the threshold.
- A share is above zero, with terms up to 1,000,000 or a percentage of up to four decimals.
  That goes for quorums and abstentions too, so `abstentions: at most 0%` is refused.
- A quorum can't be `of votes cast`.
- A `default threshold:` of votes cast, or a `default quorum:`, needs `abstentions:` even if no
  question uses it. Those three lines may come in any order.

### Reading a draft
- Only one mistake is reported, and it isn't always the topmost. It's the first that's met in these
  stages, each of which goes down the whole draft: the labels, the questions' names and wordings, and
  the defaults and `abstentions:`; each question's options, `otherwise`, quorum and threshold;
  whatever needs `abstentions:`; the conditions; and the statements.
- A draft with no questions is refused.
- Names and labels ignore case. A name can't hold a space or any of `( ) , :`, and can't be `and`,
  `or`, `is`, `not`, `requires` or `excludes`.
- `a excludes b and c` is refused as unclear. It has to be `b or c`, or `(b and c)`.
- `funding is levy or charge` is refused if `charge` is an option of `funding`, even if a question
  has that name too. Write `funding is charge` or `charge is yes`. The same goes after `and`.
- Parentheses nest fewer than 200 deep.
- A label in a wording is found with any spacing, as in `ask  if :`. It's the end of a longer word
  if it runs on from a letter or digit of any script, even through `_`, but not through a hyphen. Its
  NAME has to be one that a question could have, so `The question is: why?` is fine.
- A comment begins after all of its leading `#` signs and spaces, so `## question charge:` is a
  commented-out question too.
- A line ends with LF, CR LF or CR. Any other line break, such as a word processor's, is refused in
  the middle of a line, even in a comment, and is ignored at either end of one.
