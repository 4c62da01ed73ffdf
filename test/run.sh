#!/bin/sh
# Tests the output and exit codes of the built program, $PROGRAM. It runs in an empty folder.
set -eu

# Runs a command, saves what it prints in the files out and err, and checks its exit code.
expect_exit() {
  expected_code=$1
  shift
  code=0
  "$@" > out 2> err || code=$?
  if [ "$code" != "$expected_code" ]; then
    echo "$*: expected exit code $expected_code, but got $code: $(cat err)"
    exit 1
  fi
}

expect_text() {
  grep -qF -- "$2" "$1" || { echo "expected '$2' in $1, but got: $(cat "$1")"; exit 1; }
}

cat > square.json <<'END'
{"pens": [{"name": "ink"}],
 "shapes": [{"pen": "ink", "spacing": 1, "direction": [1, 0], "points": [[0, 0], [3, 0], [3, 2], [0, 2]]}]}
END
expect_exit 0 "$PROGRAM" square.json plots/square
printf 'ink: 1 lift\n1 pen lift in all\n' | diff - out
printf '0,0 3,0 3,1 0,1\n' | diff - plots/square/pen-ink.txt

# A file that's replaced keeps its permissions.
chmod 600 plots/square/pen-ink.txt
expect_exit 0 "$PROGRAM" square.json plots/square
ls -l plots/square/pen-ink.txt > out
expect_text out -rw-------

# Every leftover is named, however many there are. A name that isn't UTF-8 is just another file.
mkdir plots/crowded
(cd plots/crowded && touch $(seq -f 'pen-%0220.0f.svg' 1000) "$(printf 'pen-\377.svg')")
expect_exit 2 "$PROGRAM" square.json plots/crowded
[ "$(grep -o 'pen-[^,]*\.svg' err | wc -l)" -eq 1000 ] || { echo "expected 1000 leftovers"; exit 1; }

echo '{' > broken.json
expect_exit 1 "$PROGRAM" broken.json plots/broken
expect_text err 'must be JSON, but ends too soon'

expect_exit 2 "$PROGRAM" missing plots/missing
expect_text err 'no such file or folder'

expect_exit 0 "$PROGRAM" --help
expect_text out usage
