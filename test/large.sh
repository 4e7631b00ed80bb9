#!/bin/sh
# Runs the built program, $PROGRAM, on large tables, a long log, very long lines and binary data.
set -eu

mkdir tables
# Every job links to the next, so the links form one large circle.
awk 'BEGIN {
  print "id,name,next_job_id,account_id"
  for (i = 0; i < 500000; i++) print i ",run" i "," (i + 1) % 500000 "," i % 1000
}' > tables/jobs.csv
awk 'BEGIN { print "id,name"; for (i = 0; i < 1000; i++) print i ",firm" i }' > tables/accounts.csv

# Annotates a file into out, and checks that stripping it gives the file back.
round_trip() {
  "$PROGRAM" --tables tables "$@" > out
  "$PROGRAM" --strip out | cmp - "$1"
}

awk 'BEGIN { for (i = 1000; i < 101000; i++) print "job " i " failed for account " i % 1000 }' > log
round_trip log
[ "$(grep -c '^job [0-9]* \[= run.* account [0-9]* \[= firm[0-9]*\]$' out)" = 100000 ]

awk 'BEGIN { for (i = 0; i < 100000; i++) printf "%d; ", i }' > one_line
round_trip one_line
[ "$(grep -o ' \[= ' out | wc -l)" -eq 100000 ]

# With --only, the other table's IDs get no notes, and choosing both changes nothing.
mv out unchosen
round_trip one_line --only accounts,jobs
cmp out unchosen
round_trip log --only accounts
[ "$(grep -c '^job [0-9]* failed for account [0-9]* \[= firm[0-9]*\]$' out)" = 100000 ]

# A long key is read once, and not for each of its numbers.
awk 'BEGIN {
  for (i = 0; i < 100000; i++) printf "a_"
  printf "=["
  for (i = 0; i < 100000; i++) printf "%d, ", i
  print "] open_jobs=7"
}' > long_field
round_trip long_field
cmp out long_field

# So is a long label, for a list in SQL or in compact JSON. Every item is named.
for list in 'job IN (|, |)' 'jobs":[|,|]'; do
  awk -v list="$list" 'BEGIN {
    split(list, part, "|")
    printf "\""
    for (i = 0; i < 100000; i++) printf "a_"
    printf "%s0", part[1]
    for (i = 1; i < 100000; i++) printf "%s%d", part[2], i
    print part[3]
  }' > long_list
  round_trip long_list
  [ "$(grep -o ' \[= run' out | wc -l)" -eq 100000 ]
done

# And so is the long key of many objects.
awk 'BEGIN {
  printf "\""
  for (i = 0; i < 100000; i++) printf "a_"
  printf "jobs\":["
  for (i = 0; i < 100000; i++) printf "{\"name\":\"]\",\"id\":%d},", i
}' > long_objects
round_trip long_objects
[ "$(grep -o ' \[= run' out | wc -l)" -eq 100000 ]

# Each of these would be slow if the program went back over the line for every repeat.
for piece in ' [= ' 'Jan 1 ' '1 ' 'jobs 1, ' '_ ' '1.' '\033]' '\033[1' \
  '\033]\007' '\302\255' '1\302\267\033[m' '\302\267\302\255' \
  'a=[' 'a=["' 'a=["\\\\"' '":' "': " '\\' 'jobs=1, ' 'a=1 ' \
  'job in (' 'in (1,' '\\njob ' 'C:\\t' 'Some(' 'a=Some(1)' '"a":[' '"a":["' "':[1,2" '"a":[1,2]' \
  '"job":{' '"job":[{"id":1},' '"a".' '"a"."b" = ' '[a b].[c] in (' '] = ' 'a=' 'a=b job=1 ' 'ports 1, '; do
  awk -v piece="$piece" 'BEGIN { for (i = 0; i < 100000; i++) printf "%s", piece }' > repeats
  round_trip repeats
done

echo 'job 499999' > deep
round_trip deep --depth 1000
grep -qF 'next job run999 -> ...' out

head -c 1000000 "$PROGRAM" > binary
round_trip binary

# Large exports whose rows have three IDs, and one long line that has them all.
rm -r tables
mkdir tables
awk 'BEGIN {
  print "hash,number,old,stripe_id,company,region,payer"
  for (i = 0; i < 300000; i++) print "x," i "," i + 1 ",cus_" i ",firm" i ",EU,cus_0"
}' > tables/accounts.csv
cat > tables/columns.txt <<'END'
[accounts]
id: number
also: old
also: stripe_id
name: {company} ({region})
link: payer -> accounts by stripe_id
ignore: hash
END

awk 'BEGIN { for (i = 1; i <= 100000; i++) print "account " i }' > log
round_trip log --depth 0
[ "$(grep -c '^account [0-9]* \[= firm[0-9]* (EU) -> \.\.\. | firm[0-9]* (EU) -> \.\.\.\]$' out)" = 100000 ]

# Each number is also the row before's old one, and only the ID beside it tells them apart.
awk 'BEGIN { for (i = 2; i <= 100000; i += 2) printf "%d as cus_%d for cus_0; ", i, i }' > one_line
round_trip one_line
[ "$(grep -o ' \[= account firm[0-9]*[02468] (EU) -> payer firm0 (EU)\]' out | wc -l)" -eq 150000 ]
