#!/bin/sh
# Runs the built program on a list as long as CMUdict, and on more commands than a large voice setup
# has. Two collisions are planted among them. Then it remembers every collision, in a known file
# that has 20,000 lines already. Set COMMANDS to try another number of commands.
set -eu

awk -v count="${COMMANDS:-5000}" '
  function below(n) { seed = seed * 16807 % 2147483647; return seed % n }
  function sounds(size,  text, i) {
    for (i = 0; i < size; i++) text = text " " (i % 2 ? vowels[1 + below(15)] "1" : consonants[1 + below(24)])
    return text
  }
  BEGIN {
    seed = 1
    split("AA AE AH AO AW AY EH ER EY IH IY OW OY UH UW", vowels, " ")
    split("B CH D DH F G HH JH K L M N NG P R S SH T TH V W Y Z ZH", consonants, " ")
    for (n = 0; n < 135000; n++) {
      size = 2 + below(6)
      print "w" n sounds(size) > "words"
      if (n % 8 == 0) print "w" n "(2)" sounds(size) > "words"
    }
    print "sendit S EH N D IH T\nsend S EH N D\nit IH T\nsand S AE N D" > "words"

    print "EH AE 0.3" > "costs"
    for (n = 1; n < 24; n++) print consonants[n], consonants[n + 1], "0.3" > "costs"
    for (n = 1; n < 15; n++) print vowels[n], vowels[n + 1], "0.4" > "costs"

    split("deletes sends edits harmless", effects, " ")
    for (n = 0; n < count; n++) {
      phrase = ""
      for (size = 1 + below(4); size > 0; size--) phrase = phrase "w" below(1500) " "
      phrases[n] = phrase
      print phrase "| " (n % 2 ? "*" : "app" below(10)) " | " effects[1 + below(4)] > "commands"
    }
    print "sendit | mail | sends\nsand | * | harmless\nit | * | harmless" > "commands"
    print "send | mail | sends" > "commands"

    print "send | sand | mail | deletes | 0.30" > "known"
    for (n = 1; n < 20000; n++) {
      print phrases[below(count)] "| " phrases[below(count)] "| app1, app2 | edits | 0.50" > "known"
    }
  }'

start=$(date +%s)
code=0
"$PROGRAM" commands -p words -c costs > out || code=$?
echo "$(tail -n 1 out) That took $(( $(date +%s) - start )) s."
test "$code" = 1
grep -qF '"sendit" sounds like "sand" + "it" in mail, at distance 0.30' out
grep -qF '"sand" sounds like "send" in mail, at distance 0.30' out

total=$(tail -n 1 out | cut -d ' ' -f 1 | tr -d ,)
cp known earlier
start=$(date +%s)
code=0
"$PROGRAM" commands -p words -c costs -k known > out || code=$?
test "$code" = 1
shown=$(tail -n 1 out | cut -d ' ' -f 1 | tr -d ,)
test "$shown" -lt "$total"
grep -qx "Known and not shown: $((total - shown))" out
"$PROGRAM" commands -p words -c costs -k known -r "1-$shown" > out 2> added
echo "Hiding and remembering them took $(( $(date +%s) - start )) s."
grep -qx "Known and not shown: $total" out
grep -qx 'sendit | sand | it | mail | sends | 0.30' added
cat earlier added | cmp - known
