# ballotcheck

Separate majorities can approve recommendations that don't fit together, even when every voter is
consistent. `ballotcheck` reads an assembly's draft ballot and reports:

- **CONTRADICTION:** a small invented electorate that would adopt incompatible recommendations, with
  every vote and the exact tallies
- **IMPOSSIBLE:** an option that can't be part of any result that fits together
- **LATER VOTE:** a condition that depends on a vote that hasn't been held yet
- **UNCHECKED:** a group of linked questions that's too large to examine

## Running it

    stet build
    tmp/main examples/transport.ballot
    tmp/main --voters 100 examples/transport.ballot

The file `-` is standard input. The report on that example begins:

    CONTRADICTION: 3 consistent voters could adopt
        free_buses is yes  (Should buses be free?)
        new_trams is yes  (Should the city build two tram lines?)
        levy is no  (Should employers pay a parking levy?)
      although the draft says
        line 8: free_buses and new_trams requires levy

      Question    Voter 1  Voter 2  Voter 3  Tally        Threshold                  Result
      free_buses  yes      yes      no       yes 2, no 1  more than 1/2, or else no  yes
      new_trams   yes      no       yes      yes 2, no 1  more than 1/2, or else no  yes
      levy        yes      no       no       yes 1, no 2  more than 1/2, or else no  no

| Exit code | Meaning |
|-|-|
| 0 | Every group was examined, and nothing was found. |
| 1 | Something was found. Some groups may be unchecked too. |
| 2 | The command or the draft couldn't be read, or the report couldn't be written. |
| 3 | Nothing was found, but some group is unchecked. |

## Writing a draft

A draft is plain text, with the questions in the order of voting.

    # A line that begins with # is a comment.
    default threshold: at least 60%

    question charge: Should there be a congestion charge?
    question levy: Should employers pay a parking levy?
      threshold: more than 1/2
    question fares: What should a bus ride cost?
      options: unchanged, half, free
      otherwise: unchanged
      ask if: charge or levy

    statement: fares is free requires charge and levy
    statement: fares is not unchanged excludes (charge is no and levy is no)

| Line | Meaning | If it's left out |
|-|-|-|
| `question NAME: WORDING` | Starts a question. Its name and its options are one word each. | |
| `options:` | Two or more, with commas between. | `yes, no` |
| `threshold:` | `more than` or `at least` a share of all voters, such as `2/3` or `62.5%`. Or `most votes`. | The `default threshold:` above the first question, or else `more than 1/2` |
| `otherwise:` | The option that's adopted if no other one meets the threshold. | `no` for a yes-or-no question. Any other is left undecided, with no result. |
| `ask if:` | The earlier results on which the question is asked. If they aren't met it's skipped, with no result. | It's always asked. |
| `statement:` | `… requires …` or `… excludes …` | |

A condition, and each side of a statement, is made of `QUESTION is OPTION` and
`QUESTION is not OPTION`, joined by `and` or `or`. Mixing those two takes parentheses. A question's
name alone means `is yes`. A question with no result meets neither `is` nor `is not`.

## What's checked

Questions that share a statement or a condition form a group. A **consistent position** has one
option for every question of its group, and keeps every statement. Voters don't abstain, so someone
who opposes the charge and the levy still votes on fares if the assembly gets that far.

Results are **contradictory** if no consistent position includes them all. A skipped or undecided
question contributes nothing: if A requires B, adopting A and skipping B isn't a contradiction,
unless the other results rule B out.

Every electorate of up to 25 voters is covered, and `--voters` sets that limit from 3 to 1,000. A
larger assembly may go wrong in ways that no smaller one does, so give it your assembly's size.

A group is unchecked if it can be answered in more than 16,384 ways (14 yes-or-no questions), or if
its search takes more than a fixed amount of work, which is a few seconds' worth.

## How far to trust it

These are proved of each group, as the program has read it:

- Votes are tallied exactly, each result follows from its tally and threshold, and a question whose
  condition isn't met by the earlier results has no tally and no result.
- When the report says that no consistent position includes an option, or that nobody can keep some
  statements, that's so, and the quoted statements are enough to show it.
- Every later vote that a condition names is found, and nothing else is taken for one.

Every example is checked before it's reported, and the program stops with an error if one fails. The
check is proved to accept only consistent voters, with their exact count, whose results contradict
the quoted statements.

The rest is only tested: reading the draft, splitting it into groups, wording the report, naming the
unchecked groups, options that are impossible because of a condition, and that no impossible option
or contradiction is missed. The findings are compared with a separate model, which tries every
electorate of up to five voters on small random ballots.
