#!/bin/sh
# Runs the built program, $PROGRAM, on the sample greenhouse until every sensor has stopped.
set -eu
project=$(dirname "$0")/..

# Checks a condition on the row with this label, whose figures are `turns` and `fixed`.
expect_row() {
  tr -d , < report | sed -n "s/^  $1  *//p" \
    | awk "{ turns = \$1; fixed = \$2; ok = ($2) } END { exit !ok }" \
    || { echo "expected $2 for '$1' in:"; cat report; exit 1; }
}

for seed in 1 2 3 4 5; do
  "$PROGRAM" "$project/greenhouses/glasshouse.json" --seed $seed > report
  expect_row 'first battery flat' 'turns > 3 * fixed && fixed > 0'
  expect_row 'all sensors heard until' 'turns > 3 * fixed && fixed > 0'
  expect_row 'handovers' 'turns > 0 && fixed == 0'
  expect_row 'still waiting' 'turns == 0 && fixed == 0'
done

# The house could hear more in both runs, then only by taking turns, and then in neither.
for rounds in 500 1000 2200; do
  "$PROGRAM" "$project/greenhouses/glasshouse.json" --rounds $rounds \
    | diff "$project/test/data/glasshouse-$rounds-rounds.txt" -
done

# The poorest sensor is heard, though one or other of its richer neighbors is always searching.
"$PROGRAM" "$project/test/data/valley.json" --rounds 10000 \
  | diff "$project/test/data/valley-10000-rounds.txt" -

# One collector holds a day's readings, and is handed a few more in every other round.
"$PROGRAM" "$project/test/data/daily.json" --rounds 90000 | diff "$project/test/data/daily.txt" -

# Taking turns, no sensor goes flat between visits that are 1,000 rounds apart. With 3,000, all do.
for period in 1000 3000; do
  "$PROGRAM" "$project/greenhouses/glasshouse.json" --rounds 12000 --visit-every $period \
    | diff "$project/test/data/glasshouse-visit-every-$period.txt" -
done

# Taking turns, that season takes 33 large spares, or 110 small ones. It takes only 108 tiny ones,
# but the report says that some were too small.
for spare in 4000000 1000000 10000; do
  "$PROGRAM" "$project/greenhouses/glasshouse.json" --rounds 12000 --visit-every 1000 \
    --spare-charge $spare | diff "$project/test/data/glasshouse-spare-charge-$spare.txt" -
done

# The fixed collectors run low soon after each visit, but every member is heard before they do.
"$PROGRAM" "$project/test/data/rare.json" --rounds 60000 --visit-every 5000 \
  | diff "$project/test/data/rare.txt" -
"$PROGRAM" "$project/test/data/crowd.json" --rounds 20000 --visit-every 1000 \
  | diff "$project/test/data/crowd.txt" -

# A report that couldn't be written mustn't look like a success.
if [ -w /dev/full ]; then
  code=0
  "$PROGRAM" "$project/greenhouses/glasshouse.json" --rounds 1 > /dev/full 2> error || code=$?
  [ $code = 3 ] && grep -q 'the output is incomplete' error \
    || { echo "expected 3 for lost output, and got $code:"; cat error; exit 1; }
fi
