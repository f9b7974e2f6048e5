#!/bin/sh
# Runs the built program, $PROGRAM, in an empty folder.
set -eu

"$PROGRAM" --help | grep -q usage
"$PROGRAM" < /dev/null | grep -q 'You meet Thwaite'

# A whole year, none of whose lines is too wide for a terminal.
yes 'Looks like rain.' | head -n 40 | "$PROGRAM" --seed 1 > out
[ "$(grep -c '^--- What was meant' out)" = 4 ]
grep -q '^--- The year' out
awk 'length > 78 { print "too wide: " $0; exit 1 }' out

# Bytes that aren't UTF-8, on a last line with no line break.
printf '\377\000 rain' | "$PROGRAM" --seed 1 > out
grep -q 'He looks at the sky' out

# Small talk never ends a meeting, so a conversation can be any length.
yes 'How is the wife?' | head -n 20000 | "$PROGRAM" --seed 1 > out
[ "$(grep -c '= I am making a noise' out)" = 20000 ]

# So can a remark. This one is a megabyte.
{ yes 'well, now then' | head -n 70000 | tr '\n' ' '; echo 'lovely day'; } | "$PROGRAM" --seed 1 > out
grep -q "= I'm enjoying this" out

# A megabyte of one clause and of many, all nearly blunt or nearly about a debt.
for words in "I never said you owe me or must move" "I never said reverse, you don't owe me,"; do
  { yes "$words" | head -n 27000 | tr '\n' ' '; echo; } | "$PROGRAM" --seed 1 > out
  grep -q 'You climb down and walk home' out
  if grep -q 'debt: . to you' out; then exit 1; fi
done

# A megabyte whose meaning turns on both of its ends.
long_line() { printf '%s' "$1"; yes "$2" | head -n 100000 | tr -d '\n'; echo "$3"; }
long_line 'Favors' '?!.… ...' '' | "$PROGRAM" --seed 1 > out
[ "$(grep -c '^He owes you for: the loan of the ram' out)" = 2 ]
long_line 'Lovely, ' 'so grand, ' 'this weather' | "$PROGRAM" --seed 1 > out
grep -q "= I'm enjoying this" out
long_line "It's a long way back, " 'you know, ' 'your gate' | "$PROGRAM" --seed 1 > out
grep -q 'He peers toward the chapel' out
long_line 'No hurry, ' 'you know, ' 'but for the vet' | "$PROGRAM" --seed 1 > out
grep -q 'He checks his watch' out
long_line 'Empty, ' 'you know, ' 'your trailer' | "$PROGRAM" --seed 1 > out
grep -q 'He considers his own lambs' out

# A megabyte that reassures him about his lambs, or would if they weren't said to be mine.
after_his_lambs() { { printf '...\n...\n'; long_line "$@"; } | "$PROGRAM" --seed 1 > out; }
after_his_lambs 'Your lambs, ' "it'll keep, " 'never mind'
grep -q "= I don't care about your lambs" out
after_his_lambs 'Never mind ' 'my word ' 'my trailer'
grep -q '= As has been mentioned: I could reverse in a moment' out
after_his_lambs 'Never mind the trailer, ' 'my word, ' 'mine I mean'
grep -q '= As has been mentioned: I could reverse in a moment' out

# A slip is taken back by a megabyte of closing marks, and after any amount of small talk.
{ echo 'Lovely day.'; long_line 'I take that back' '?!.… ...' ''; } | "$PROGRAM" --seed 1 > out
grep -q "= I wish I hadn't said that. .hurry: 2 to you" out
{ echo 'Lovely day.'; yes 'How is the wife?' | head -n 20000; yes 'I take it back' | head -n 20000; } |
  "$PROGRAM" --seed 1 > out
[ "$(grep -c "= I wish I hadn't said that" out)" = 1 ]

# A megabyte that ends by saying that he can wait.
long_line 'Well, ' 'you know, ' 'you can wait' | "$PROGRAM" --seed 2 > out
grep -q '= You have nothing better to do than reverse' out
