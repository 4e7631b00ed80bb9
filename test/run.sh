#!/bin/sh
# Tests the output and exit codes of the built program, $PROGRAM. It runs in an empty folder.
set -eu

# Runs a command, saves what it prints in the files out and err, and checks its exit code.
expect_exit() {
  expected_code=$1
  shift
  code=0
  "$@" > out 2> err || code=$?
  if [ "$code" != "$expected_code" ]; then
    echo "$*: expected exit code $expected_code, but got $code: $(cat err)"
    exit 1
  fi
}

expect_text() {
  grep -qF -- "$2" "$1" || { echo "expected '$2' in $1, but got: $(cat "$1")"; exit 1; }
}

mkdir tables
printf 'id,name\n7,sync\n' > tables/jobs.csv
printf 'job 7 [= fake]\r\n\377\000 7' > in
printf 'job 7 [= sync] [== fake]\r\n\377\000 7 [= maybe job sync]' > expected
expect_exit 0 "$PROGRAM" --tables tables in
cmp expected out

# The writer keeps the pipe open until its first line has come out, or for ten seconds.
: > live
{
  echo 'job 7'
  for _ in $(seq 100); do
    if [ -s live ]; then touch was_live; break; fi
    sleep 0.1
  done
} | "$PROGRAM" --tables tables > live
[ -e was_live ] || { echo 'a line was held back'; exit 1; }

printf 'job 7 [= sync]\r\n\377' > in
printf 'job 7\r\n\377' > expected
expect_exit 0 "$PROGRAM" --strip in
cmp expected out

if [ -c /dev/full ]; then
  expect_exit 3 sh -c '"$PROGRAM" --strip in > /dev/full'
  expect_text err 'the output is incomplete'
fi

# A table that's a link out of the folder is refused.
mkdir linked
ln -s ../tables/jobs.csv linked/jobs.csv
expect_exit 2 "$PROGRAM" --tables linked in
expect_text err jobs.csv

expect_exit 2 "$PROGRAM" --strip missing
expect_text err 'no such file or folder'

expect_exit 0 "$PROGRAM" --help
expect_text out usage
expect_text out '--only TABLES'
