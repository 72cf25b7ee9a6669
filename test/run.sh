#!/bin/sh
# Runs each command of the built program, $PROGRAM, on a real disk.
set -e

# Takes the exit code and the output to expect, and then the arguments.
check() {
  expected_code=$1
  expected=$(printf "$2")
  shift 2
  code=0
  output=$("$PROGRAM" "$@") || code=$?
  if [ "$code" != "$expected_code" ] || [ "$output" != "$expected" ]; then
    echo "$*: exited with $code and printed: $output"
    exit 1
  fi
}

check 3 '' lab list
check 0 'recorded B2' lab record B2 498.25 19
check 0 'recorded A1' lab record A1 512.5 21.3
check 0 'corrected B2' lab correct B2 489.25 19
check 1 '' lab record B2 1 1
check 2 '' lab record 'C 3' 1 1
check 0 'B2\t489.25\t19' lab get B2
check 0 'A1\t512.5\t21.3\nB2\t489.25\t19' lab list
printf 'record C3 505 20\ncorrect C3 505 20.5\n' | check 0 'recorded C3\ncorrected C3' lab batch
check 0 'C3\t505\t20.5' lab get C3
check 0 'withdrawn B2' lab withdraw B2 because slipped 'in the' grips
check 1 '' lab get B2
check 0 '1\trecorded\t498.25\t19\t\n2\tcorrected\t489.25\t19\t\n3\twithdrawn\t\t\tslipped in the grips' lab history B2
check 0 'renamed C3 to D4' lab rename C3 D4 because mistyped
check 1 '' lab rename D4 A1 because mistyped
check 0 '1\trecorded\t505\t20.5\trenamed from C3: mistyped' lab history D4
check 0 'withdrawn D4' lab withdraw D4 because see -h -- --table-size
check 0 '1\trecorded\t505\t20.5\trenamed from C3: mistyped\n2\twithdrawn\t\t\tsee -h -- --table-size' lab history D4

cp -al lab copy
check 0 'corrected A1' copy correct A1 2 2
check 0 'A1\t2\t2' copy list
check 0 'A1\t512.5\t21.3' lab list

# An old log is copied over a batch's own, between two of its lines.
cp lab/results.log old.log
mkfifo lines answers
"$PROGRAM" lab batch < lines > answers &
exec 3> lines 4< answers
echo 'record E5 1 1' >&3
read -r answer <&4
[ "$answer" = 'recorded E5' ]
cp old.log lab/results.log
echo 'record F6 1 1' >&3
exec 3>&-
code=0
wait $! || code=$?
[ "$code" = 3 ]
[ -z "$(cat <&4)" ]
