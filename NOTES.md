# Notes

## Open questions about the spec
- **Should a signal other than Ctrl-C hide a private screen?** The ticket has hiding go for every
  screen, "however it ends, apart from Ctrl-C". Here that means any answer, quitting, or input that
  ends or can't be read. Ctrl-\, Ctrl-Z and `kill` are taken to be like Ctrl-C, and hide nothing.

## Rules that must always hold
1. An animal seats one rider, and nobody takes two animals.
2. The shortest dashes are settled first, and ties go by the order that I was shown.
3. Exactly one rider leaves each round, until one remains.
4. The stopping beat is fixed before the round, and nothing that anyone does can change it.
5. Every hint is true: the music never stops on a beat that I was told is safe.
6. Nobody stands still, and nobody is ever left without a move.
7. Computer riders don't cheat: they know only their own hints and what everyone can see.
8. While two or more people ride, and until the music stops, nothing printed outside my private
   screen depends on my hints, except through the moves that I choose.
9. A private screen shows only its owner's hints, and is hidden before play goes on.
10. Nobody's hints are revealed before the music stops, and the reveal is exactly what each rider
    was told.
11. Advice is a move that I'm allowed to make, and exactly the one that a computer rider would make
    in my place.
12. Asking for advice changes nothing in the game: the same seed and moves give the same deals,
    tells, computer moves and dashes, whether or not anyone asks.
13. A computer rider who knows the stop never gives up a certain seat, and I'm never advised to.
14. Once my private screen is hidden, none of it is left on a terminal that tells its height.
15. The riders who lost a tie are named in the order for ties.

## Other rules
- The rings carry only the animals, and not the riders.
- A gap is an opening in the rail between the rings, and the only way across. You block one by
  stepping into it, and must step out on the next beat.
- Riders may share a place on a ring, but a gap holds only one.
- A block lasts until the blocker's next move. A blocker's own dash starts with a step to either ring.
- A beat's first mover is last on the next, so their block also bars everyone's next move. The menu,
  the tells and the computer's plans all allow for that.
- The menu's fewest steps don't count a block that has to end before the music can stop.
- The menu's "as things stand" doesn't allow for the riders who still have to move.
- A rider who is beaten to one animal dashes for another, measured from where they stood.
- A rider who is equally near two free animals takes the first in the alphabet.
- Each round draws a new order, new starting places and new hints, and shares the animals evenly
  between the rings.
- A rider looks unworried about this beat if their move leaves them seatless as things stand, when
  another would have put them nearer and in a seat. They look unworried about either of the next two
  beats if another move could have got them at least two steps nearer by then. "Nearer" goes by the
  menu's fewest steps.
- Each tell is announced once, and only for beats 3 to 10.
- "Ada notices…" appears for each person, as listed, without whose tells she'd have moved otherwise.
  It may give away a little about her hints.
- Without `--people`, "Looking unworried" lists the rivals' tells about your possible stops. With it,
  that line lists everyone's tells for this beat and all later ones, even when one person is left.
- A rider knows the stop when their own hints leave this beat as the only possible one, as they always
  do on beat 10. Tells don't count. A move is certain if it gets them a seat, on any animal, whatever
  legal moves the riders still to move on this beat make.
- A computer rider makes the move that it judges least risky. But if it knows the stop, and that move
  isn't certain while another is, it makes the first certain move in the menu's order.
- A computer rider always makes the same move from the same position, hints and tells.
- A seed fixes every round's stopping beat, however you play.
- A game's lines fit in 79 columns. A longer list of riders continues on an indented line. The one
  exception is the replay line, which is never split, so that it can be pasted.
- `advice` or `a` works only at a question about a move, which lists it just before `help`. It costs
  no move, can be asked for any number of times, and is followed by the same question.
- Once every person is out, the remaining rounds can be watched. Their hints show only in the reveal.
- The reveal follows the line that says who's out, in the order for ties, in every game.
- A wrong answer costs no turn. The end of the input counts as quitting, which exits with 0.

### With `--people`
- It takes two to six names of 1 to 8 letters, A to Z. A name's initial is shown as a capital, and is
  its mark on the board. The other letters stay as they were typed, as in McKay.
- A bad name, the name You in any case, two names with one initial, fewer than two people, or more
  people than riders is refused with exit 2, and a message that names `--people` and says why.
- `--riders` counts everyone, and defaults to five, or six for six people. Computer riders fill up
  from Ada, Bram, Cleo, Dev, Esme and Finn, skipping any whose initial a person has.
- The people as listed, then the computer riders, take the places of You, Ada, Bram and so on, so
  names never change a deal, a stop or a computer's move.
- A round with two or more people begins with a private screen for each, as listed. Only `show` or `s`
  opens one. It ends by being hidden, even on quitting, or if the input ends or can't be read.
- Such a round's turns leave out the possible stops. `peek` or `p` shows them on the mover's private
  screen, after the whisper, and costs no move.
- In such a round, advice is the only line on the mover's private screen. Once that's hidden, the
  turn is printed again, as after a peek.
- A round with one person has no private screens and no `peek`, and prints their hints and advice
  openly.
- `help` and `quit` work at every question, and quitting ends the game for everyone. At "Press Enter
  to hide this.", `help` prints the rules and asks again, and the next answer hides it all.
