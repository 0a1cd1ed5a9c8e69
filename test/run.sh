#!/bin/sh
# Tests the output and exit codes of the built program, $PROGRAM. It runs in an empty folder.
set -eu

# Runs a command, saves what it prints in the files out and err, and checks its exit code.
expect_exit() {
  expected_code=$1
  shift
  code=0
  "$@" > out 2> err || code=$?
  if [ "$code" != "$expected_code" ]; then
    echo "$*: expected exit code $expected_code, but got $code: $(cat err)"
    exit 1
  fi
}

expect_text() {
  grep -qF -- "$2" "$1" || { echo "expected '$2' in $1, but got: $(cat "$1")"; exit 1; }
}

echo '{"incident": "7", "meeting_point": "Hütte", "hazards": ["Eis"]}' > in
echo '#7|M:Hütte|H:Eis' > expected
expect_exit 0 "$PROGRAM" in
diff expected out

# The examples in README.md.
examples=$(dirname "$0")/../examples
expect_exit 0 "$PROGRAM" "$examples/callout.json" \
  --abbreviations "$examples/abbreviations.csv" --language en --max-parts 3
diff - out <<'END'
#2417|P:1/3|M:Torlundy car park|G:NN 166 712|H:rockfall in north gully|A:no heli
#2417|P:2/3|M:Torlundy car park|C:man, susp ankle fx|E:stretcher
#2417|P:3/3|M:Torlundy car park|W:vis approx 20 m
END
expect_text err 'omitted note (no room): his friend is waiting at the hut'

expect_exit 0 "$PROGRAM" "$examples/callout.json" --local-abbreviations "$examples/local.csv" \
  --abbreviations "$examples/abbreviations.csv" --language en --max-parts 3
expect_text out '#2417|P:2/3|M:Torlundy car park|C:man, susp ankle fracture|E:strch'

# The disk is full when the omission is reported.
echo '{"incident": "7", "meeting_point": "hut", "details": [{"kind": "casualty", "text": "cold"}]}' > in
expect_exit 4 sh -c '"$PROGRAM" in --page-bytes 10 2> /dev/full'
echo '#7|M:hut' | diff - out

# Or when a trim is.
sed 's/cold/man, cold and wet/' in > clauses
expect_exit 4 sh -c '"$PROGRAM" clauses --trim --page-bytes 22 2> /dev/full'
echo '#7|M:hut|C:man,(+)|X:C' | diff - out

# With nothing to report, nothing is lost.
expect_exit 0 sh -c '"$PROGRAM" in 2> /dev/full'

# A missing table stops nothing, even if its warning is lost.
expect_exit 0 "$PROGRAM" in --abbreviations missing --language en
expect_text err 'warning: no abbreviations were used: "missing": no such file or folder'
expect_exit 0 sh -c '"$PROGRAM" in --abbreviations missing --language en 2> /dev/full'
echo '#7|M:hut|C:cold' | diff - out

expect_exit 2 "$PROGRAM" missing
expect_text err 'no such file or folder'

expect_exit 0 "$PROGRAM" --help
expect_text out usage
