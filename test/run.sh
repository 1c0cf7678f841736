#!/bin/sh
# Tests the output and exit codes of the built program, $PROGRAM. It runs in an empty folder.
set -eu

# Runs a command, saves what it prints in the files out and err, and checks its exit code.
expect_exit() {
  expected_code=$1
  shift
  code=0
  "$@" > out 2> err || code=$?
  if [ "$code" != "$expected_code" ]; then
    echo "$*: expected exit code $expected_code, but got $code: $(cat err)"
    exit 1
  fi
}

expect_text() {
  grep -qF -- "$2" "$1" || { echo "expected '$2' in $1, but got: $(cat "$1")"; exit 1; }
}

check_country() {
  expect_exit "$1" "$PROGRAM" "$2/events.csv" --from 2019-01 --as-of 2024-02 \
    --boundaries "$2/boundaries.csv" --population "$2/population.csv" \
    --migration "$2/migration.csv" --totals "$2/totals.csv"
}

make_country="$(dirname "$0")/../demo/make_country.py"

# Every planted fault is found, and nothing else is. Birch's lost return held births from both 2021
# and 2022, so two of its populations can't be reconciled. Nor can Ash's oldest people, since the
# ages at which they died were rounded.
python3 "$make_country" faulty
check_country 1 faulty
grep -E '^(Ash|Birch|Cliff|Dale|Fen|Glen|Whole|  [a-z].*: [a-z])' out > headings
diff - headings <<'END'
Ash
  age group doesn't add up: population aged 95+ on 1 January 2022
  rounded ages: deaths in 2021
Birch
  missing return: births registered in 2022-04
  population doesn't add up: population on 1 January 2022
  age group doesn't add up: population aged 0 on 1 January 2022
  population doesn't add up: population on 1 January 2023
  age group doesn't add up: population aged 0 on 1 January 2023
Cliff
  wrong total: deaths in 2020
Dale + Daleby + Ely
  placeholder date: deaths dated 1900-01
Fen
  likely placeholder month: births in 2020-01
Glen
  population doesn't add up: population on 1 January 2024
  age group doesn't add up: population aged 41 on 1 January 2024
END

# Sound districts of every size and habit, in half a million rows, have no findings.
python3 "$make_country" sound --clean --more-districts 150
check_country 0 sound
expect_text out 'Checked 158 districts'

expect_exit 2 "$PROGRAM" missing --from 2021-01 --as-of 2021-12
expect_text err 'no such file or folder'

# A report that can't be written isn't taken for a verdict.
if [ -w /dev/full ]; then
  expect_exit 3 sh -c '"$PROGRAM" faulty/events.csv --from 2019-01 --as-of 2024-02 > /dev/full'
  expect_text err 'the output is incomplete'
fi

expect_exit 0 "$PROGRAM" --help
expect_text out usage
