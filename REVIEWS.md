# Reviews

## 2027-01-09, at e8ca7ce

**No bug was found.**

### What was tried
- About 185,000 drawn drafts of 2 to 12 questions, for 3 to 1,000 voters, mixing thresholds, quorums,
  abstentions and conditions. Each ran with and without `--full-size`. A separately written model
  recounted every table, and checked the voters' consistency, the abstentions, the rounding of the
  columns, and that no larger size works with that rounding. On 14,000 of them it also tried every
  electorate of up to 3 or 4 voters, for missed findings and for smaller examples.
- Over 500,000 more, looking only for a panic or a slow run. None panicked or took over 4 seconds.
  Fifteen were left unchecked, none of them among the 80,000 with a dozen yes-or-no questions.
- Large drafts: 14 questions with up to 3,432 statements, 300 options, 200 groups, examples of 500
  voters that most sizes spoil, and parentheses 199 and 200 deep. The slowest took 2.4 seconds.
- Odd input: options named like questions, accents, Japanese and Hebrew, CR LF, UTF-16, a draft cut
  short, the same draft twice, a report fed back in, a link, a named pipe, a full disk and bad flags.

### For the owner to decide
README.md or NOTES.md names each of these gaps, so none is counted as a bug. A `/` with a space on
each side stands for a new line.

1. **`--full-size` often stops short, and the report doesn't say why.** That happened to about one in
   six of the examples drawn on up to seven questions. It can mean two opposite things, which look
   alike. With `--voters 99 --full-size`:
   - `abstentions: at most 10% / question a: / question b: / statement: a requires b` is shown with
     94 voters. Yet 99 can contradict themselves: 49 vote for both, 49 against both, and one votes
     for `a` and abstains on `b`.
   - `question a: / threshold: at least 66% / question b: / threshold: at least 2/3 / statement: a
     requires b` is shown with 98. Here 99 can't, since both questions then need 66 votes.

   README.md's own draft with abstentions gets 198 of 200. Should other columns be tried at the full
   size, and should the report say when there are none? This is the open question in NOTES.md.
2. **`a or b is no` means `a is yes or b is no`, with no warning.** `question trams: / question levy:
   / threshold: at least 2/3 / question charge: / statement: trams excludes levy or charge is no`
   passes, with exit code 0. Its drafter probably meant `levy is no or charge is no`, on which five
   voters contradict themselves. Should it be refused as unclear, as `a excludes b and c` is?
3. **One example can hide another fault of the same statement.** `question a: / question b: /
   threshold: at least 2/3 / question c: / threshold: at least 3/4 / statement: a requires b and c`
   reports "1 problem", which is that `c` can fail. That `b` can fail too only shows once `c` is
   mended. Should the report tell the drafter to run it again?
4. **A group of three questions can be left unchecked.** This one has 245 ways to be answered. Its
   search stops at 35 voters, in under a second, and no option allows it more work. The report does
   say so, and gives three findings.

       default threshold: at least 80%
       question q0:
         options: o0, o1, o2, o3, o4
       question q1:
         options: o0, o1, o2, o3, o4, o5, o6
         threshold: most votes
       question q2:
         options: o0, o1, o2, o3, o4, o5, o6
         threshold: most votes
         ask if: q1 is not o3 and q0 is o3
       statement: q2 is o3 requires q0 is o0
       statement: q1 is o4 or q0 is o4 requires q2 is o4

## 2027-01-09, at ab555c1

**No bug was found.** This review looked where the one above didn't, and its four gaps still stand.

### What was tried
- 60,000 drawn drafts of up to five questions, for 3 to 1,000 voters, with shares at the edges, such
  as 1/1000000, 49.9999% and 100%, and with conditions on later votes. A separately written model
  checked the groups, every LATER VOTE and IMPOSSIBLE, that the lines quoted for an IMPOSSIBLE are
  enough to show it, each example's results, that no abstention is idle, the count of problems and
  the exit code. None was wrong or unchecked.
- The same drafts through a build of d741008, from before `--full-size`. Every report was the same,
  byte for byte, as the ticket asks. Capitals, no-break spaces, mixed line ends and a byte order mark
  changed no finding, and shuffling the statements changed no exit code.
- 562 drafts shaped like real ones, with `--full-size`: rankings by pairs, levels of spending, sites
  that must differ, one choice among 14, and 14 projects under a budget. The slowest took under 4
  seconds. Only nine, with about 400 statements or more, were unchecked, and each report said so.
- 64 drafts of the form "any so many of these 13", as many statements, one long statement or one
  long condition. See gap 4.
- Slips that a drafter could make and that are still read as a draft. See gaps 1 and 2.

### For the owner to decide
Each of these follows the format or the limits as README.md and NOTES.md give them, or needs a draft
that nobody would type, so none is counted as a bug. A `/` with a space on each side stands for a new
line.

1. **A threshold can be lost or misplaced with no warning, and the draft then passes.** A pass
   doesn't show the thresholds that were read, so nothing gives it away. Both of these exit with 0,
   though five voters contradict themselves on the ballot that was meant:
   - `question trams: Build trams? / question levy: Raise a levy? threshold: at least 2/3 /
     statement: trams requires levy`. A line break is missing, so the threshold is just more wording.
   - `question levy: / threshold: at least 2/3 / question trams: / # question charge: / threshold: at
     least 2/3 / statement: trams requires levy`. Only the first line of `charge` was commented out,
     so its threshold goes to `trams`.

   Should a wording that holds a label be refused, or a pass list each question's rule?
2. **A comma in a number makes two options.** `question a: / question fee: / options: none, 2,500 /
   threshold: most votes / statement: a requires fee is not none` reports a CONTRADICTION in which
   some voters choose `2` and others `500`. With `2500` it passes. A decimal comma, as in `1,5`, is
   split too. Should a list that has a space after some of its commas, but not all, be refused?
3. **Hebrew or Arabic wording can be printed with `�` in it.** Such text often holds the invisible
   mark U+200F, which the report shows as U+FFFD, as NOTES.md says. The one exception is a table,
   where the mark is left out of a name. Should it be left out everywhere?
4. **A very long condition takes more than README.md's "few seconds' worth at most".** Take 13
   yes-or-no questions, then `tax`, whose `ask if:` lists all 1,716 ways to adopt seven of them, and
   `statement: p0 and p1 requires tax`. That draft has 89 KB and takes 13 seconds. Its search does
   finish.
