#!/bin/sh
# Runs the built program, $PROGRAM, on the largest groups that it examines, and on a very long draft.
set -e

# Runs the program, saves its report in the file out, and checks its exit code.
expect_exit() {
  expected=$1
  shift
  code=0
  "$PROGRAM" "$@" > out || code=$?
  [ "$code" = "$expected" ] || { echo "$*: expected exit code $expected, but got $code"; exit 1; }
}

expect_line() {
  grep -qxF -- "$1" out || { echo "expected the line '$1', but got:"; tail -20 out; exit 1; }
}

# Prints so many yes-or-no questions, each of which requires the one before it.
chain() {
  awk -v n="$1" 'BEGIN {
    for (i = 1; i <= n; i++) {
      print "question q" i ":"
      if (i > 1) print "statement: q" i " requires q" (i - 1)
    }
  }'
}

# The largest group is searched in full, with the most voters.
chain 14 > draft
expect_exit 0 --voters 1000 draft
expect_line '14 questions in 1 group: 0 problems, 0 groups unchecked.'

# Everyone opposes one of 14 motions, so it takes 14 voters to give each of them 13 votes in 14.
{
  echo 'default threshold: at least 13/14'
  for n in $(seq 14); do echo "question q$n:"; done
  echo "statement: $(seq -f 'q%g' -s ' and ' 13) excludes q14"
} > draft
expect_exit 1 draft
expect_line 'CONTRADICTION: 14 consistent voters could adopt'
expect_exit 0 --voters 13 draft

# That leaves no vote to spare, so it only grows to a multiple of 14.
expect_exit 1 --voters 1000 --full-size draft
expect_line 'CONTRADICTION: 994 consistent voters could adopt'
expect_line "  Rounding spoils this example for 1000 voters, so it has 994. That doesn't mean that 1000 are safe."

# The same chain, where each question can be left undecided. It passes until the last question
# has a lower threshold than the others.
open_chain() {
  echo 'question q1:'
  echo 'options: for, against'
  for n in $(seq 2 14); do
    printf 'question q%s:\noptions: for, against\n' "$n"
    echo "statement: q$n is for requires q$((n - 1)) is for"
  done
}

open_chain > draft
expect_exit 0 --voters 1000 draft
{ echo 'default threshold: at least 50.1%'; open_chain; echo 'threshold: more than 1/2'; } > draft
expect_exit 1 --voters 1000 draft
expect_line 'UNMET: 501 consistent voters could adopt'
expect_line '14 questions in 1 group: 1 problem, 0 groups unchecked.'

# One abstention in 1,000 breaks each link of the chain, or loses a quorum that it needs.
{ echo 'abstentions: at most 0.1%'; chain 14; } > draft
expect_exit 0 --voters 999 draft
expect_exit 1 --voters 1000 draft
expect_line 'CONTRADICTION: 1000 consistent voters could adopt'
expect_line '14 questions in 1 group: 13 problems, 0 groups unchecked.'
{ echo 'abstentions: at most 0.1%'; echo 'default quorum: at least 100%'; chain 14; } > draft
expect_exit 1 --voters 1000 draft
expect_line 'UNMET: 1000 consistent voters could adopt'
expect_line '14 questions in 1 group: 13 problems, 0 groups unchecked.'

# One abstainer in 500 is rounded up to two in anything from 751 to 999, which is too many.
{ echo 'abstentions: at most 0.2%'; chain 14; } > draft
expect_exit 1 --voters 999 --full-size draft
expect_line 'CONTRADICTION: 750 consistent voters could adopt'
expect_line '14 questions in 1 group: 13 problems, 0 groups unchecked.'

# If each question waits for the one that it requires, it doesn't matter who abstains.
{
  echo 'abstentions: at most 100%'
  echo 'default threshold: more than 1/2 of votes cast'
  echo 'default quorum: at least 1/2'
  chain 14 | awk '{ print } /^statement:/ { print "ask if: " $4 }'
} > draft
expect_exit 0 --voters 1000 draft

# One contradiction takes in 14 questions that go by most votes, each with its own abstainers.
{
  echo 'abstentions: at most 10%'
  echo 'default threshold: most votes'
  for n in $(seq 14); do printf 'question q%s:\noptions: for, against\n' "$n"; done
  echo "statement: $(seq -f 'q%g is for' -s ' and ' 13) excludes q14 is for"
} > draft
expect_exit 1 --voters 1000 draft
expect_line '14 questions in 1 group: 1 problem, 0 groups unchecked.'

# There are too many options to try leaving each one short of its share.
printf 'question a:\nquestion b:\noptions: %s\nstatement: a requires b is not 1\n' \
  "$(seq -s ', ' 8192)" > draft
expect_exit 3 draft
expect_line '  The search for unmet requirements grew too large at 3 voters, so some may have been missed.'

# Two questions with 128 options each are few enough to list, but too many to search.
{
  echo 'default threshold: most votes'
  for name in a b; do printf 'question %s:\noptions: %s\n' "$name" "$(seq -s ', ' 128)"; done
  for n in $(seq 128); do echo "statement: a is $n requires b is $n"; done
} > draft
expect_exit 3 draft
expect_line 'UNCHECKED: a, b'

chain 100000 | expect_exit 3 -
expect_line '100,000 questions in 1 group: 0 problems, 1 group unchecked.'
