#!/bin/sh
# Runs studies whose numbers are at the ends of their ranges.
set -e

# Takes the leak in watts, and a phase's seconds and frames per second.
study() {
  part='{"store": "chip", "leak_doubles_every_c": 5,
    "levels": [{"speed": 0, "watts": 0}, {"speed": 1000000, "watts": 1000, "leak_watts": '$1'}]}'
  cat <<END
{"handset": {
  "case_limit_c": 200, "shutdown_c": 200, "links": [], "sensors": {},
  "stores": {"chip": {"joules_per_c": 0.001, "air_watts_per_c": 1000, "is_case": true}},
  "cover": {"chip": {"joules_per_c": 100000, "contact_watts_per_c": 1000, "air_watts_per_c": 1000}},
  "computing": $part, "graphics": $part, "charging": $part},
 "governors": {"all": {"period_ms": 3600000}},
 "scenarios": {"long": {"air_c": 190, "charge_watt_hours": 1000, "phases": [{"seconds": $2, "fps": $3,
  "jitter_percent": 100, "frames": [{"computing": 100000, "graphics": 100000}]}]}}}
END
}

frames_in_trace() {
  "$PROGRAM" trace "$1" -g all -s long > out
  awk -F, 'NR > 1 { frames += $9 + $10 + $11 } END { print frames }' out
}

study 0 1000000 1 > longest.json
test "$(frames_in_trace longest.json)" -eq 1000000

study 0 3600 1000 > fastest.json
test "$(frames_in_trace fastest.json)" -eq 3600000

study 1000 60 1000 > runaway.json
code=0
"$PROGRAM" compare runaway.json > out || code=$?
test "$code" -eq 1
grep -q 'too hot and shut down' out
# The store is so small that it cools again within the first column.
"$PROGRAM" timeline runaway.json -s long | grep -q 'case *!▁'

# The links of 200,000 stores in a chain are all followed, to find that one more is cut off.
awk 'BEGIN {
  part = "{\"store\": \"s0\", \"levels\": [{\"speed\": 1, \"watts\": 1}]}"
  print "{\"handset\": {\"case_limit_c\": 44, \"shutdown_c\": 110, \"sensors\": {}, \"stores\": {"
  for (i = 0; i < 200000; i++) print "\"s" i "\": {\"joules_per_c\": 1, \"is_case\": true},"
  print "\"lid\": {\"joules_per_c\": 1, \"is_case\": true}}, \"links\": ["
  for (i = 1; i < 200000; i++)
    print (i > 1 ? "," : "") "{\"from\": \"s" i "\", \"to\": \"s" (i - 1) "\", \"watts_per_c\": 1}"
  print "], \"cover\": {\"s0\": {\"joules_per_c\": 1, \"contact_watts_per_c\": 1, \"air_watts_per_c\": 1}},"
  print "\"computing\": " part ", \"graphics\": " part ", \"charging\": " part "},"
  print "\"governors\": {\"all\": {}}, \"scenarios\": {\"rest\": {\"air_c\": 25, \"phases\": [{\"seconds\": 1}]}}}"
}' > chain.json
code=0
"$PROGRAM" compare chain.json > out 2> err || code=$?
test "$code" -eq 2
test ! -s out
grep -q 'handset.stores.lid: no links' err

# With that one joined, the last of all those links is found to repeat the first.
sed 's/^], "cover"/,{"from": "lid", "to": "s0", "watts_per_c": 1},{"from": "s0", "to": "s1", "watts_per_c": 0}&/' \
  chain.json > twice.json
code=0
"$PROGRAM" compare twice.json > out 2> err || code=$?
test "$code" -eq 2
grep -qF 'handset.links[200000]: an earlier link' err

# 10,000 of 20,000 scenarios are named.
sed '/"game"/,$d' "$(dirname "$0")/base.json" > many.json
awk 'BEGIN {
  for (i = 1; i <= 20000; i++)
    print "\"s" i "\": {\"air_c\": 25, \"phases\": [{\"seconds\": 1}]}" (i < 20000 ? "," : "}}")
}' >> many.json
"$PROGRAM" compare many.json $(awk 'BEGIN { for (i = 20000; i > 0; i -= 2) print "-s s" i }') > out
test "$(grep -c '^s[0-9]*[02468], ' out)" -eq 20000
test "$(grep -c '^s' out)" -eq 20000
grep -q '^Overall (s2, s4, .*, s20000), ' out

# As many combinations as tune takes, of which 1 + 2 + ... + 50 can't release.
sed 's/"seconds": 60/"seconds": 5/' "$(dirname "$0")/base.json" > tunable.json
"$PROGRAM" tune tunable.json -g burst \
  --vary 'zones[0].trip_c=30.1:40:0.1' --vary 'zones[0].release_c=25.1:35:0.1' > out
test "$(grep -c 'passes$' out)" -eq $((1 + 10000 - 1275))
test "$(grep -c 'skipped$' out)" -eq 1275
grep -q '^  10000  *40  *35 ' out
