#!/bin/sh
# Plays the built program, $PROGRAM. It runs in an empty folder.
set -eu

# The largest game, answered only as each question arrives, so a buffered prompt would stall it.
mkfifo answers
timeout 60 "$PROGRAM" --riders 6 --seed 18446744073709551615 < answers | tee game | while read -r line; do
  case $line in
    "Your move? (in"*) echo in ;;
    "Your move?"*block*) echo block ;;
    "Your move?"*) echo right ;;
    "Press Enter"*) echo ;;
  esac
done > answers
test "$(grep -c 'left without a seat' game)" = 5
grep -q 'as the last rider left!' game

# The same with six people, who have the longest names. Each round's first mover peeks.
people=aaaaaaaa,bbbbbbbb,cccccccc,dddddddd,eeeeeeee,ffffffff
timeout 60 "$PROGRAM" --seed 18446744073709551615 --people $people < answers | tee game | while read -r line; do
  case $line in
    "=== Round"*) move=peek ;;
    *"type show.") echo show ;;
    *"your move?"*) echo $move; move=right ;;
    "Press Enter"*) echo ;;
  esac
done > answers
test "$(grep -c ' knew that ' game)" = 20
test "$(grep -c 'Press Enter to hide this' game)" = 25
test "$(grep '.\{80\}' game)" = "To ride this one again: --riders 6 --seed 18446744073709551615 \
--people Aaaaaaaa,Bbbbbbbb,Cccccccc,Dddddddd,Eeeeeeee,Ffffffff"
grep -q 'as the last rider left!' game

# Six people who ask for advice on every move, and follow it.
move=advice
timeout 60 "$PROGRAM" --seed 18446744073709551615 --people $people < answers | tee game | while read -r line; do
  case $line in
    *"type show.") echo show ;;
    "In your place"*) move=${line#*would }; move=${move#step }; move=${move%% *} ;;
    *"your move?"*) echo $move; move=advice ;;
    "Press Enter"*) echo ;;
  esac
done > answers
test "$(grep -c '^In your place' game)" = "$(grep -cE '^[A-F][a-f]+ (steps|crosses|blocks) ' game)"
grep -q 'as the last rider left!' game

# Bytes that aren't text, and a very long line, are just wrong answers.
{ printf '\377\376\n'; head -c 10000000 /dev/zero; printf '\nquit\r\n'; } | "$PROGRAM" > nonsense
test "$(grep -c "That isn't a move" nonsense)" = 2
