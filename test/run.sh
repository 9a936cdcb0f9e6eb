#!/bin/sh
# Tests the output and exit codes of the built program, $PROGRAM. It runs in an empty folder.
set -eu

# Runs a command, saves what it prints in the files out and err, and checks its exit code.
expect_exit() {
  expected_code=$1
  shift
  code=0
  "$@" > out 2> err || code=$?
  if [ "$code" != "$expected_code" ]; then
    echo "$*: expected exit code $expected_code, but got $code: $(cat err)"
    exit 1
  fi
}

expect_text() {
  grep -qF -- "$2" "$1" || { echo "expected '$2' in $1, but got: $(cat "$1")"; exit 1; }
}

find_grasps() { "$PROGRAM" --min-opening 5 --max-opening 30 --friction 0.4 "$@"; }

mkdir parts
printf '0 0\n80 0\n80 20\n0 20\n' > parts/plate.txt
expect_exit 0 find_grasps parts
expect_text out '"part":"plate.txt","score":1,"edges":[1,3],"contacts":[[40,0],[40,20]]'
mv out printed
expect_exit 0 find_grasps parts --out table.json
diff printed table.json

# Saving follows a link, even to a file that isn't there yet.
ln -s parts/new.json linked.json
expect_exit 2 find_grasps parts --out linked.json
expect_text err '--out is inside FOLDER'
test ! -e parts/new.json
ln -s ../new.json parts/leaving
expect_exit 2 find_grasps parts --out parts/leaving
rm parts/leaving
ln -s new.json beside.json
expect_exit 0 find_grasps parts --out beside.json
diff printed new.json

# What a real folder can hold: a pipe mustn't hang the run, and no name may go missing.
mkfifo parts/pipe
ln -s plate.txt parts/alias
ln -s gone parts/dangling
ln -s loop parts/loop
ln -s ../printed parts/outside
expect_exit 1 find_grasps parts
expect_text out '"status":"grasp","part":"alias"'
for name in pipe dangling loop outside; do
  expect_text out "\"status\":\"ungraspable\",\"part\":\"$name\""
  expect_text err "$name"
done

# The sides of this bracket's inner corners are within a hair of the friction cone.
mkdir bracket
printf '%s %s\n' 0 0 57.676 16.538 41.137 74.214 21.912 68.701 32.938 30.251 13.712 24.738 \
  2.687 63.188 -16.538 57.676 > bracket/u
for least in 0 0.001; do
  expect_exit 0 timeout 5 "$PROGRAM" bracket --min-opening $least --max-opening 16 --friction 1 \
    --opening-step 1
  grep '"part":"u"' out > "row$least"
done
diff row0 row0.001

expect_exit 2 find_grasps missing
expect_text err 'no such file or folder'

expect_exit 0 "$PROGRAM" --help
expect_text out usage
