# Notes

## Open questions
- **Is an unmet requirement a contradiction when the required question has no result?** Say that
  A requires B, A is adopted, and B is skipped or left undecided. SPEC.md says that a skipped
  question contributes no result, so this isn't reported: B could still be done. It is reported if
  the other results rule B out.
- **May voters abstain?** SPEC.md doesn't say. Here they don't: each invented voter has an answer to
  every question of the group, and gives it whenever the assembly's results lead to that question.
- **What do "small" and "too large" mean?** SPEC.md gives no numbers. README.md has the ones chosen.

## Rules that must always hold
1. Every invented voter holds a consistent position.
2. An example's tallies are exactly its voters' votes, and its results follow from those tallies and
   the thresholds, with no rounding.
3. The results of an example really contradict the statements that it quotes.
4. A question that would be skipped contributes no result.
5. An option is called impossible only if no result that fits together could adopt it.
6. Every condition that depends on a later vote is reported.
7. A group is never passed unless it was examined in full: if it's too large it's named as
   unchecked, and if it's passed, no electorate of the stated size contradicts itself on it.
