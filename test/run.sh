#!/bin/sh
# Runs the built program, $PROGRAM, on real files: the examples, and a million events.
set -eu
project=$(cd "$(dirname "$0")/.." && pwd)

# Saves the program's output in the file out, and checks its exit code.
expect_exit() {
  expected_code=$1
  shift
  code=0
  "$PROGRAM" -p "$project/profiles" "$@" > out || code=$?
  [ "$code" = "$expected_code" ] || { echo "$*: exit code $code, not $expected_code"; exit 1; }
}

cp "$project"/examples/*.keys .
expect_exit 1 alt-tab.keys
diff "$project/examples/alt-tab.out" out
expect_exit 0 no-evidence.keys
diff "$project/examples/no-evidence.out" out
expect_exit 2 missing.keys twice.keys
diff "$project/examples/twice.out" out
expect_exit 1 setup.keys
expect_exit 0 --from 5000 setup.keys
diff "$project/examples/setup.out" out

# Alt is left behind, and is still stuck a million events later. The report has to stay short.
awk 'BEGIN {
  print "system windows\n0 down 0xA4 held=Alt\n1 blur\n2 focus held=none"
  for (t = 2000; t < 50002000; t += 100) print t " down 0x41 held=none\n" t + 50 " up 0x41 held=none"
  print t " down 0x46 held=none\n" t " app shortcut Alt+F"
}' > long.keys
expect_exit 1 long.keys
grep -qxF 'long.keys (windows): 1 divergence' out
grep -qF 'Meanwhile 500,001 keys were pressed and 1 shortcut fired.' out
[ "$(wc -l < out)" -le 16 ]

# It stuck in the setup, but spoils the test's shortcut.
expect_exit 1 --from 25002000 long.keys
grep -qxF 'long.keys (windows, from 25002000 ms): 1 divergence' out
grep -qF 'Meanwhile 500,001 keys were pressed and 1 shortcut fired.' out
grep -qxF 'Keys: 250,001 fresh presses.' out

# Shift is stuck for a million events, and every letter is a capital.
awk 'BEGIN {
  print "system macos\n0 layout us\n0 capslock off"
  for (t = 0; t < 33333400; t += 100) print t " down 0\n" t " app text \"A\"\n" t + 50 " up 0"
}' > shouted.keys
expect_exit 1 shouted.keys
grep -qxF 'shouted.keys (macos): 1 divergence' out
grep -qF 'Meanwhile 333,334 keys were pressed and 333,334 characters mistyped.' out
grep -qxF 'Characters: 333,334 wrong.' out
[ "$(wc -l < out)" -le 16 ]

# Each key ends a syllable and starts the next. Only the last one is typed twice.
awk 'BEGIN {
  print "system macos\n0 compose start"
  for (t = 0; t < 20000000; t += 100) {
    print t " down 15\n" t " compose commit \"한\"\n" t " compose update \"ㄱ\""
    print t " app text \"한\"\n" t + 50 " up 15"
  }
  print t " compose cancel\n" t " app text \"ㄱ\"\n" t " app text \"ㄱ\""
}' > korean.keys
expect_exit 1 korean.keys
grep -qxF 'korean.keys (macos): 1 divergence' out
grep -qF 'the app typed "ㄱㄱ" for the composed "ㄱ"' out

# Meta is stuck for a million events, and the app says so after every letter.
awk 'BEGIN {
  print "system windows\n0 down 0x5B\n1 blur\n2 focus held=none\n3 app holds Meta"
  for (t = 2000; t < 25002000; t += 100) {
    print t " down 0x48\n" t " app text \"h\"\n" t " app holds Meta\n" t + 50 " up 0x48"
  }
}' > listed.keys
expect_exit 1 listed.keys
grep -qxF 'listed.keys (windows): 1 divergence' out
grep -qF 'Meanwhile 250,000 keys were pressed. It lasted to the end of the recording.' out
