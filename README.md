# ballotcheck

A citizens' assembly ends by voting on many related recommendations. Separate majorities can approve
ones that don't fit together, even when every voter is consistent. `ballotcheck` reads a draft ballot
and shows how that could happen, so that the secretariat can mend the draft before the vote.

## A first example

This draft is in examples/buses.ballot. It has three yes-or-no questions, and says that the city
can't have both free buses and trams without the levy.

    question free_buses: Should buses be free?
    question trams: Should the city build two tram lines?
    question levy: Should employers pay a parking levy?
    statement: free_buses and trams requires levy

Build the program, and run it on the draft:

    stet build
    tmp/main examples/buses.ballot

It prints this report:

    CONTRADICTION: 3 consistent voters could adopt
        free_buses is yes  (Should buses be free?)
        trams is yes  (Should the city build two tram lines?)
        levy is no  (Should employers pay a parking levy?)
      although the draft says
        line 4: free_buses and trams requires levy

      Question    Voter 1  Voter 2  Voter 3  Tally        Threshold                  Result
      free_buses  yes      yes      no       yes 2, no 1  more than 1/2, or else no  yes
      trams       yes      no       yes      yes 2, no 1  more than 1/2, or else no  yes
      levy        yes      no       no       yes 1, no 2  more than 1/2, or else no  no

    3 questions in 1 group: 1 problem, 0 groups unchecked.
    The search was for electorates of up to 200 voters.

None of the three voters wants both buses and trams without the levy, but that's what they adopt.

## Running it

    tmp/main [--voters N] [--full-size] FILE

The file `-` is standard input. The search covers electorates of up to 200 voters, and `--voters`
sets that limit from 3 to 1,000. A larger assembly may go wrong in ways that no smaller one does, so
give it your assembly's size. `--full-size` enlarges the examples to that size, as described
[below](#examples-at-the-assemblys-own-size).

A report can have five kinds of entry. The draft in examples/transport.ballot shows more of them.

- A **CONTRADICTION** is a small invented electorate that would adopt incompatible recommendations.
  It comes with every vote and the exact tallies.
- An **UNMET** requirement is shown by an electorate that would adopt a recommendation, but skip or
  fail to decide something that it requires.
- An **IMPOSSIBLE** option can't be part of any result that fits together.
- A **LATER VOTE** is one that a condition depends on, but that hasn't been held yet.
- An **UNCHECKED** group of linked questions was too large to examine in full.

**A report needn't show every way to go wrong.** If `a requires b and c`, and either `b` or `c` could
fail, only one of those gets an example. So after mending a draft, run it again until it passes.

| Exit code | Meaning |
|-|-|
| 0 | Every group was examined, and nothing was found. |
| 1 | Something was found. Some groups may be unchecked too. |
| 2 | The command or the draft couldn't be read, or the report couldn't be written. |
| 3 | Nothing was found, but some group is unchecked. |

## Writing a draft

A draft is plain text, with the questions in the order of voting. Each line that isn't blank or a
comment has a label, a colon and a value. A question's settings, such as its options and its
threshold, go on the lines below it.

    # A line that begins with # is a comment.
    default threshold: at least 60%

    question charge: Should there be a congestion charge?
    question levy: Should employers pay a parking levy?
      threshold: more than 1/2
    question fares: What should a bus ride cost?
      options: unchanged, half, free
      otherwise: unchanged
      ask if: charge or levy

    statement: fares is free requires charge and levy
    statement: fares is not unchanged excludes (charge is no and levy is no)

| Line | Meaning | If it's left out |
|-|-|-|
| `question NAME: WORDING` | This starts a question. Its name and its options are one word each. | |
| `options:` | A question has two or more, with commas between. | They are `yes, no`. |
| `threshold:` | An option needs `more than` or `at least` a share of all voters, such as `2/3` or `62.5%`. The share may be followed by `of votes cast`. The threshold can also be `most votes`. | It's the `default threshold:` above the first question, or else `more than 1/2`. |
| `quorum:` | `more than` or `at least` this share of all voters must cast a vote on the question. | It's the `default quorum:` above the first question, or else there's none. |
| `otherwise:` | This option is adopted if no other one meets the threshold. | It's `no` for a yes-or-no question. Any other is left undecided, with no result. |
| `ask if:` | The question is only asked if the earlier results meet this condition. Otherwise it's skipped, with no result. | It's always asked. |
| `statement:` | This says that one thing `requires` or `excludes` another. | |
| `abstentions:` | `at most` this share of the voters, up to `100%`, may abstain on each question. It comes once, above the first question. | Nobody abstains, and a quorum or `of votes cast` is refused. |

A condition, and each side of a statement, is made of `QUESTION is OPTION` and
`QUESTION is not OPTION`, joined by `and` or `or`. Mixing those two takes parentheses. A question's
name alone means `is yes`. A question with no result meets neither `is` nor `is not`.

Write `requires` when something must be adopted too, and `excludes` when something only mustn't be.
`trams requires bonds is for` is unmet if the bonds are skipped, undecided or short of their
quorum, and so is `trams requires bonds is not against`. `trams excludes bonds is against` allows
those outcomes, and only objects if the bonds are voted down.

A draft is read as if the invisible marks of direction in Hebrew or Arabic text, U+200E, U+200F and
U+061C, weren't there.

### Slips that are refused

Some slips would be read as another ballot than the one you meant. These are refused, with the line
and how to rewrite it. Each rule refuses some innocent drafts, and none catches every slip.

- **A wording can't hold a label,** as in `question levy: Raise a levy? threshold: at least 2/3`,
  where a line break is missing. That goes for every label with its colon, `question NAME:` included,
  in any letter case. Other colons are fine, and so is the end of a longer word, as in `Adoptions:`.
  The innocent `Two options: bus or tram?` has to be reworded too. A label isn't caught if it's
  misspelled, lacks its colon, runs on from a word, as in `levythreshold:`, or is in a comment.
- **A setting can't come below a commented-out question,** since it would go to the question above.
  It's refused if, between it and its question, a comment begins with `question NAME:` for another
  name. Comment it out too, or move it above that comment. It isn't caught if the question's line was
  deleted, or if the comment begins in some other way, as in `# dropped: question charge:`.
- **`levy or charge is no` is unclear,** since it could mean `levy is no` or `levy is yes`. Write the
  one that you mean. A name alone is refused if `and` or `or` joins it directly to a following
  `NAME is OPTION` or `NAME is not OPTION`, and its own question has that option too, except before a
  plain `is yes`. The levy is still read as `is yes`, with no warning, in `charge is no or levy`, in
  `levy or (charge is no)`, and in `levy or fares is free` if it has no option `free`.
- **`options:` can't have a comma between two digits,** since `none, 2,500` would be three options.
  Write `2500`. The innocent `1,2,3` is refused too, but `1, 2, 3` and `bus,tram` are fine. A number
  isn't caught if it has a space beside its comma, as in `2, 500`, or digits other than 0 to 9.

### Abstentions and quorums

With `abstentions: at most 10%`, up to a tenth of the voters may abstain on each question, without
rounding up: one of 19, or two of 20. They needn't be the same voters each time. A voter still holds
a consistent position, and may withhold any vote. So they can vote for the trams and abstain on the
levy that the trams require, but can't vote against it.

- A plain share is of all voters, so an abstention counts against it. A share `of votes cast` is of
  those who voted on that question. `most votes` compares the votes cast, even on a yes-or-no
  question.
- A question that misses its quorum has no result, whatever its `otherwise`. It can leave a
  requirement unmet.
- If no votes are cast and there's no quorum, no option meets the threshold, so `otherwise` applies.

Abstentions can break a link that's safe without them:

    abstentions: at most 1/3
    default threshold: more than 1/2 of votes cast
    question trams: Should the city build two tram lines?
    question levy: Should employers pay a parking levy?
    statement: trams requires levy

The report's table shows how. Without `--full-size`, no abstention in an example is idle: none
could be replaced by a consistent vote and leave all the results the same.

    Question  Voter 1  Voter 2     Voter 3  Tally                      Threshold                                Result
    trams     yes      yes         no       yes 2, no 1                more than 1/2 of votes cast, or else no  yes
    levy      yes      (abstains)  no       yes 1, no 1 (1 abstained)  more than 1/2 of votes cast, or else no  no

To mend the link, vote on the levy first, and only ask about the trams if it's adopted. This passes
however many abstain, and would with a quorum too:

    abstentions: at most 1/3
    default threshold: more than 1/2 of votes cast
    question levy: Should employers pay a parking levy?
    question trams: Should the city build two tram lines?
      ask if: levy
    statement: trams requires levy

## What's checked

Questions that share a statement or a condition form a group. A **consistent position** has one
option for every question of its group, and keeps every statement. So someone who opposes the charge
and the levy still has a view on fares, in case the assembly gets that far. For the same reason,
don't write statements that make every option of a question require its `ask if`: if every fare
required the charge or the levy, nobody could consistently oppose both.

Results are **contradictory** if no consistent position includes them all. A question that's
skipped, undecided or short of its quorum contributes nothing: if A requires B, adopting A and
skipping B isn't a contradiction, unless the other results rule B out.

Results leave a `requires` statement **unmet** if they meet its left side, don't meet its right
side, and have no result for some question that its right side names. Each statement that can be
left unmet gets one example, in the order of the statements, unless a contradiction already quotes
it. An `excludes` statement is never unmet. In this draft, the bonds can be left undecided:

    question trams: Should the city build two tram lines?
    question bonds: Should it borrow to pay for them?
      options: for, against
      threshold: at least 2/3
    statement: trams requires bonds is for

Its report begins:

    UNMET: 5 consistent voters could adopt
        trams is yes  (Should the city build two tram lines?)
      although the draft says
        line 5: trams requires bonds is for
      There's no result for bonds, so that isn't met.

      Question  Voters 1-3  Voters 4-5  Tally             Threshold                  Result
      trams     yes         no          yes 3, no 2       more than 1/2, or else no  yes
      bonds     for         against     for 3, against 2  at least 2/3               (undecided)

Every electorate of up to `--voters` is covered, with every way of abstaining that the draft allows.
Each example has as few voters as it takes, and at least two. Three are tried first, since two can
only disagree by a tie.

### Groups that are left unchecked

A group is unchecked if it can be answered in more than 16,384 ways, which is 14 yes-or-no
questions. Abstaining doesn't count as a way to answer.

A group is also unchecked if its search for contradictions, or the one for unmet requirements, takes
more than a fixed amount of work. What was found by then is still reported. That can happen to a
small group with many options, such as three questions with five, seven and seven. No flag allows a
search more work.

The limit is on work and not on time, so every run gives the same report. A search usually reaches
it within a few seconds, but a run can take longer. One draft of 89 KB, nearly all of it a single
condition, took 13 seconds.

## Examples at the assembly's own size

`--full-size` enlarges each CONTRADICTION and UNMET example to the number given by `--voters`, or to
200 without it. The findings, the statements that they quote and the exit code stay the same.

    tmp/main --voters 99 --full-size examples/buses.ballot

The first example is then headed `CONTRADICTION: 99 consistent voters could adopt`, and its table is:

    Question    Voters 1-33  Voters 34-66  Voters 67-99  Tally          Threshold                  Result
    free_buses  yes          yes           no            yes 66, no 33  more than 1/2, or else no  yes
    trams       yes          no            yes           yes 66, no 33  more than 1/2, or else no  yes
    levy        yes          no            no            yes 33, no 66  more than 1/2, or else no  no

Each column keeps its votes, and gets its share of the voters, rounded down. Those left over go one
each to the columns that lost the most by that, leftmost first among equals. A column with
abstentions grows like any other, even if some of them become idle.

**An example may stop short of the full size.** Rounding can break a tie, cross a threshold or let
too many abstain. If the table would then break the limit on abstentions or no longer show the
fault, the example gets the most voters for which it still works, and its heading says how many. So
a tie between two voters is shown with 98 in an assembly of 99. No other columns are tried, so the
report warns above the table:

    Rounding spoils this example for 99 voters, so it has 98. That doesn't mean that 99 are safe.

## How far to trust it

It's proved that a pass can be trusted, and that the votes are counted exactly. Each example is
checked before it's reported. Reading the draft and printing the report are only tested.

### Proved

The proofs are about the ballot as the program has read it, and the findings before they're put into
words. They hold for any ballot and any `--voters`, but don't rule out the program stopping with an
error, and they assume the claims of Stet's own libraries. Below, an electorate is any set of
consistent voters, no more than `--voters`, who abstain in any way that the draft allows.

- **A pass can be trusted.** If the command exits with 0 on a draft, every group was examined in
  full with no findings. Every electorate then gets results that fit together on the whole ballot,
  and that meet the right side of each `requires` statement whose left side they meet.
- **Splitting into groups loses nothing.** Each question, with its condition, and each statement is
  in exactly one group, where it has the same meaning and comes in the same order.
- **The count is exact.** Each tally is the voters' votes, and each result follows from its tally,
  threshold and quorum. A question is skipped if the earlier results don't meet its condition. One
  that's skipped, or misses its quorum, has no result.
- **Every later vote that a condition names is found,** in every group, and nothing else is taken
  for one.
- **Exactly the impossible options are found,** in a group that has no more than 16,384 ways to be
  answered. An option is impossible if no consistent position both has it and leads to its question
  being asked. No number of voters can adopt it in results that fit together. The quoted statements,
  with the group's conditions, are enough to show each finding.
- **Every contradiction is shown, or shares statements with one that is,** in a group that isn't
  unchecked. If an electorate could adopt a contradiction, some example quotes only statements that
  it rests on. That's so even if it comes along with another contradiction.
- **Every requirement that can be left unmet is quoted,** in a group that isn't unchecked. If an
  electorate could leave a statement unmet, an UNMET example or a contradiction quotes it.
- **`--full-size` keeps each group's findings,** quoting the same statements in the same order. Its
  sums for sharing voters among columns follow the rounding rule above, and lose no voter. The rest
  of enlarging is checked or tested, as below.

`stet prove --list-claims` prints the claims. Their longer arguments are in src/proofs/.

### Checked on every run

Every example is checked before it's reported, and the program stops with an error if one fails.
With `--full-size` it's checked again, and a smaller size is tried if it fails. The check is proved
to accept an example only if:

- each voter's votes belong to a consistent position
- no question has more abstentions than the draft allows
- the tallies and results are exactly those of its voters
- the results contradict the quoted statements, or for UNMET, leave the quoted statement unmet.

The proofs also rely on four facts that are checked for every question:

- It has two options or more.
- A unanimous vote meets its threshold.
- Two options can't both win.
- Its `otherwise` is one of its options, and doesn't go with `most votes`. (With two options and an
  `otherwise`, `most votes` is read as more than half of the votes cast.)

### Only tested

- The draft is read as this page describes. That includes refusing a threshold that two options could
  both meet, a quorum that can't be reached, and a quorum or `of votes cast` without `abstentions:`.
  Refusing the slips above, and ignoring marks of direction, are tested on randomly drawn drafts.
- The report prints what was found and names the unchecked groups, and the command chooses rightly
  among the exit codes 1, 2 and 3. On drawn ballots, the tests read the report back, and recount its
  votes, voter ranges, tallies, abstentions and results, for up to 100 voters.
- A sound draft does pass.
- The searches' examples pass their check, have no more voters than `--voters`, and are the smallest,
  counting three voters before two.
- No abstention in an example is idle, before it's enlarged.
- `--full-size` keeps each example's columns, gives it the most voters for which it still works, and
  warns if that's short of the full size. On drawn ballots, the tests compare the two reports and
  exit codes, for up to 100 voters.
- UNMET findings are in the order of the statements, with no statement shown twice.
- Questions share a group only if they're linked.
- The searches usually finish within their limits of work. The tests try short ballots with up to
  1,000 voters, and a dozen yes-or-no questions with 200 voters and 10% abstaining.

The findings are also compared with a separate model. It tries every electorate of up to 5 voters on
ballots of up to four questions, of up to 25 on three, and of up to 100 on two. On eight questions it
tries drawn electorates of up to 100. With abstentions, it tries every way to abstain for up to 5
voters on up to four questions, and for up to 60 on two.

`stet prove --thorough` checks the proofs, and `stet test --thorough --scripts` runs all the tests.
