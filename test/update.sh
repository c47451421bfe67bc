#!/bin/sh
# Has the built program append 20,100 lines to a known file, and then update every one of them.
# There's a line for each two of 201 words that sound the same.
set -eu

awk 'BEGIN {
  for (n = 0; n < 201; n++) {
    print "w" n " S EH N D" > "words"
    print "w" n " | mail | sends" > "commands"
  }
}'
: > costs

remember_all() {
  start=$(date +%s)
  "$PROGRAM" commands -p words -c costs -d 0 -k known -r 1-20100 > out 2> shown
  echo "$1 took $(( $(date +%s) - start )) s."
  grep -qx 'Known and not shown: 20100' out
}

remember_all Appending
mv known appended
sed 's/0\.00$/0.1/; s/.*/  &  # mine/' appended > known
remember_all Updating
sed 's/.*/  &  # mine/' appended | cmp - known
awk '{ print "updated line " NR ": " $0 }' appended | cmp - shown
