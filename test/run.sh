#!/bin/sh
# Tests the output and exit codes of the built program, $PROGRAM. It runs in an empty folder.
set -e

# Runs a command, saves what it prints in the files out and err, and checks its exit code.
expect_exit() {
  expected_code=$1
  shift
  code=0
  "$@" > out 2> err || code=$?
  if [ "$code" != "$expected_code" ]; then
    echo "$*: expected exit code $expected_code, but got $code: $(cat err)"
    exit 1
  fi
}

expect_text() {
  grep -qF -- "$2" "$1" || { echo "expected '$2' in $1, but got: $(cat "$1")"; exit 1; }
}

example=$(dirname "$0")/../examples/ember.json

expect_exit 0 "$PROGRAM" compare "$example"
expect_text out 'Recommended: smooth'
expect_text out 'fails 1 of 6 runs; too hot in summer-match, cover'

# The governor that's best at the game is too hot in another scenario.
expect_exit 0 "$PROGRAM" compare "$example" --scenario game
expect_text out 'Overall (game), with a case limit of 44 °C'
expect_text out 'eager is ruled out: fails 1 of 6 runs; too hot in summer-match, cover'
expect_text out 'Recommended: smooth'

# It's ruled out even where it only ties with a winner that's listed before it.
sed '/charge_watt_hours/d' "$example" > uncharged.json
expect_exit 0 "$PROGRAM" compare uncharged.json --scenario game-charging
expect_text out 'eager is ruled out: fails 1 of 6 runs; too hot in summer-match, cover'

expect_exit 0 "$PROGRAM" timeline "$example" --scenario game --cover
expect_text out 'game, cover: 1800 s'

expect_exit 0 "$PROGRAM" trace "$example" --governor burst --scenario game --cover
test "$(wc -l < out)" -eq 1801
test "$(awk -F, 'NR > 1 { frames += $9 + $10 + $11 } END { print frames }' out)" -eq 108000

expect_exit 2 "$PROGRAM" trace missing --governor burst --scenario game
expect_text err 'no such file or folder'

if [ -w /dev/full ]; then
  expect_exit 3 sh -c '"$0" trace "$1" -g burst -s game > /dev/full' "$PROGRAM" "$example"
  expect_text err 'the output is incomplete'
fi

expect_exit 0 "$PROGRAM" --help
expect_text out usage

# Tuning the example finds a better governor, which is saved over the study.
cp "$example" study.json
expect_exit 0 "$PROGRAM" tune study.json -g smooth --save study.json \
  --vary 'zones[0].target_c=43:43.8:0.4' --vary 'zones[0].watts_per_c=0.6,2.4'
expect_text out 'Recommended: zones[0].target_c=43.8 zones[0].watts_per_c=2.4'
grep -q '^  6 .* 10,566 .* passes$' out
expect_exit 0 "$PROGRAM" compare study.json
expect_text out 'Recommended: smooth-tuned'
grep -q '^  smooth  .* 22,802 .* safe$' out
grep -q '^  smooth-tuned .* 10,566 .* safe$' out

mkdir folder
for unwritable in folder missing/tuned.json; do
  expect_exit 3 "$PROGRAM" tune "$example" -g capped --vary max_watts=3.4 --save "$unwritable"
  expect_text out 'Recommended: capped as given'
  expect_text err "the study wasn't saved"
done

# The limit is lowered while the tries run. The edits go on until tune ends, and no two are alike,
# so one comes after it has read the study, however slowly it starts.
cp "$example" study.json
ln -s study.json link.json
(
  code=0
  "$PROGRAM" tune study.json -g capped --vary max_watts=2:4:0.1 --save link.json > out 2> err \
    || code=$?
  echo "$code" > exit_code
) &
edits=0
while [ ! -s exit_code ]; do
  edits=$((edits + 1))
  sed "s/\"case_limit_c\": 44/\"case_limit_c\": 42.000${edits}1/" "$example" > edited.json
  mv edited.json study.json
done
wait
test "$(cat exit_code)" -eq 3
expect_text out 'Recommended: '
expect_text err 'the study changed'
expect_text study.json '"case_limit_c": 42.'

# Of several tunings at once, just those that exit with 0 have their winner in the study.
cp "$example" study.json
for name in smooth capped burst; do
  (
    code=0
    "$PROGRAM" tune study.json -g "$name" --vary max_watts=3,3.2 --save link.json \
      > "$name.out" 2> "$name.err" || code=$?
    echo "$code" > "$name.code"
  ) &
done
wait
expect_text study.json '-tuned"'
for name in smooth capped burst; do
  if grep -q "$name-tuned" study.json; then
    test "$(cat "$name.code")" -eq 0
  else
    test "$(cat "$name.code")" -eq 3
    expect_text "$name.err" 'the study changed'
  fi
done
