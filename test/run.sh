#!/bin/sh
# Plays the built program, $PROGRAM. It runs in an empty folder.
set -eu

people=aaaaaaaa,bbbbbbbb,cccccccc,dddddddd,eeeeeeee,ffffffff  # The most, with the longest names.
mkfifo answers

# play PLAYER OPTIONS... plays the largest seed to its end, and leaves the output in the file game.
# The function PLAYER is given each line that this doesn't answer. A question is only answered as it
# arrives, so a buffered prompt would stall the game.
play() {
  player=$1
  shift
  timeout 60 "$PROGRAM" --seed 18446744073709551615 "$@" < answers | tee game | while read -r line; do
    case $line in
      *"type show.") echo show ;;
      "Press Enter"*) echo ;;
      *) "$player" "$line" ;;
    esac
  done > answers
  grep -q 'as the last rider left!' game
}

# The largest game alone, with a block wherever there can be one.
blocker() {
  case $1 in
    "Your move? (in"*) echo in ;;
    "Your move?"*block*) echo block ;;
    "Your move?"*) echo right ;;
  esac
}
play blocker --riders 6
test "$(grep -c 'left without a seat' game)" = 5

# Six people. Each round's first mover peeks.
peeker() {
  case $1 in
    "=== Round"*) move=peek ;;
    *"your move?"*) echo $move; move=right ;;
  esac
}
play peeker --people $people
test "$(grep -c ' knew that ' game)" = 20
test "$(grep -c 'Press Enter to hide this' game)" = 25
test "$(grep '.\{80\}' game)" = "To ride this one again: --riders 6 --seed 18446744073709551615 \
--people Aaaaaaaa,Bbbbbbbb,Cccccccc,Dddddddd,Eeeeeeee,Ffffffff"

# Six people who ask for advice on every move, and follow it.
follower() {
  case $1 in
    "In your place"*) move=${1#*would }; move=${move#step }; move=${move%% *} ;;
    *"your move?"*) echo $move; move=advice ;;
  esac
}
move=advice
play follower --people $people
test "$(grep -c '^In your place' game)" = "$(grep -cE '^[A-F][a-f]+ (steps|crosses|blocks) ' game)"

# Bytes that aren't text, and a very long line, are just wrong answers.
{ printf '\377\376\n'; head -c 10000000 /dev/zero; printf '\nquit\r\n'; } | "$PROGRAM" > nonsense
test "$(grep -c "That isn't a move" nonsense)" = 2
