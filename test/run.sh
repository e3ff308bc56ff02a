#!/bin/sh
# Tests the output and exit codes of the built program, $PROGRAM. It runs in an empty folder.
set -eu

# Runs a command, saves what it prints in the files out and err, and checks its exit code.
expect_exit() {
  expected_code=$1
  shift
  code=0
  "$@" > out 2> err || code=$?
  if [ "$code" != "$expected_code" ]; then
    echo "$*: expected exit code $expected_code, but got $code: $(cat err)"
    exit 1
  fi
}

expect_text() {
  grep -qF -- "$2" "$1" || { echo "expected '$2' in $1, but got: $(cat "$1")"; exit 1; }
}

mkdir drafts
echo 'We study avian influenza (AI). AI spreads.' > drafts/aims.md
expect_exit 0 "$PROGRAM" drafts
expect_text out '"avian influenza" at aims.md:1:27'

echo 'We track AI.' > drafts/plan.txt
expect_exit 1 "$PROGRAM" drafts
expect_text out 'undefined    AI: 1 use, first at plan.txt:1:10'

echo AI > familiar
expect_exit 0 "$PROGRAM" drafts --familiar familiar

ln -s nowhere drafts/lost.md
expect_exit 2 "$PROGRAM" drafts
expect_text err 'lost.md'
rm drafts/lost.md

# A link may stand for a folder of drafts, so it's only skipped if that leaves none unread.
mkdir -p linked/.old linked/v2 linked/sub elsewhere
echo 'Plain words.' | tee linked/v2/aims.md > linked/logo.png
echo 'An XYZ.' | tee linked/.old/aims.md > elsewhere/aims.md
for target in ../../elsewhere "$PWD/elsewhere" ../../elsewhere/aims.md ../.old nowhere more; do
  ln -s "$target" linked/sub/more
  expect_exit 2 "$PROGRAM" linked
  expect_text err 'linked/sub/more'
  [ ! -s out ]
  expect_exit 2 "$PROGRAM" linked --familiar familiar
  rm linked/sub/more
done

for target in ../v2 ../logo.png .. .; do
  ln -s "$target" linked/sub/more
  expect_exit 0 "$PROGRAM" linked
  expect_text err 'skipped sub/more'
  expect_text out 'in 1 section'
  rm linked/sub/more
done

# A link that's named as a document is one, unless it leads to a folder.
ln -s v2 linked/plan.docx
expect_exit 0 "$PROGRAM" linked
ln -s logo.png linked/team.docx
expect_exit 2 "$PROGRAM" linked
expect_text err 'linked/team.docx'

expect_exit 0 "$PROGRAM" --help
expect_text out usage

# Several cores fail at once, and the first of the unreadable drafts is always the one that's named.
mkdir many
for number in $(seq 100 999); do echo 'An AI.' > "many/$number.md"; done
for number in $(seq 500 999); do printf '\223AI' > "many/$number.md"; done
for _ in $(seq 20); do
  expect_exit 2 "$PROGRAM" many
  expect_text err 'many/500.md'
done
