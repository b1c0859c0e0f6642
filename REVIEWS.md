# Reviews

## 2027-01-09, at e8ca7ce

**No bug was found.**

### What was tried
- About 185,000 drawn drafts of 2 to 12 questions, for 3 to 1,000 voters, mixing thresholds, quorums,
  abstentions and conditions. Each ran with and without `--full-size`. A separately written model
  recounted every table, and checked the voters' consistency, the abstentions, the rounding of the
  columns, and that no larger size works with that rounding. On 14,000 of them it also tried every
  electorate of up to 3 or 4 voters, for missed findings and for smaller examples.
- Over 500,000 more, looking only for a panic or a slow run. None panicked or took over 4 seconds.
  Fifteen were left unchecked, none of them among the 80,000 with a dozen yes-or-no questions.
- Large drafts: 14 questions with up to 3,432 statements, 300 options, 200 groups, examples of 500
  voters that most sizes spoil, and parentheses 199 and 200 deep. The slowest took 2.4 seconds.
- Odd input: options named like questions, accents, Japanese and Hebrew, CR LF, UTF-16, a draft cut
  short, the same draft twice, a report fed back in, a link, a named pipe, a full disk and bad flags.

### For the owner to decide
README.md or NOTES.md names each of these gaps, so none is counted as a bug. A `/` with a space on
each side stands for a new line.

1. **`--full-size` often stops short, and the report doesn't say why.** That happened to about one in
   six of the examples drawn on up to seven questions. It can mean two opposite things, which look
   alike. With `--voters 99 --full-size`:
   - `abstentions: at most 10% / question a: / question b: / statement: a requires b` is shown with
     94 voters. Yet 99 can contradict themselves: 49 vote for both, 49 against both, and one votes
     for `a` and abstains on `b`.
   - `question a: / threshold: at least 66% / question b: / threshold: at least 2/3 / statement: a
     requires b` is shown with 98. Here 99 can't, since both questions then need 66 votes.

   README.md's own draft with abstentions gets 198 of 200. Should other columns be tried at the full
   size, and should the report say when there are none? This is the open question in NOTES.md.
2. **`a or b is no` means `a is yes or b is no`, with no warning.** `question trams: / question levy:
   / threshold: at least 2/3 / question charge: / statement: trams excludes levy or charge is no`
   passes, with exit code 0. Its drafter probably meant `levy is no or charge is no`, on which five
   voters contradict themselves. Should it be refused as unclear, as `a excludes b and c` is?
3. **One example can hide another fault of the same statement.** `question a: / question b: /
   threshold: at least 2/3 / question c: / threshold: at least 3/4 / statement: a requires b and c`
   reports "1 problem", which is that `c` can fail. That `b` can fail too only shows once `c` is
   mended. Should the report tell the drafter to run it again?
4. **A group of three questions can be left unchecked.** This one has 245 ways to be answered. Its
   search stops at 35 voters, in under a second, and no option allows it more work. The report does
   say so, and gives three findings.

       default threshold: at least 80%
       question q0:
         options: o0, o1, o2, o3, o4
       question q1:
         options: o0, o1, o2, o3, o4, o5, o6
         threshold: most votes
       question q2:
         options: o0, o1, o2, o3, o4, o5, o6
         threshold: most votes
         ask if: q1 is not o3 and q0 is o3
       statement: q2 is o3 requires q0 is o0
       statement: q1 is o4 or q0 is o4 requires q2 is o4
