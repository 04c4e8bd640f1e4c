# Notes

## Rules that must always hold
1. An animal seats one rider, and nobody takes two animals.
2. The shortest dashes are settled first. Ties go by the order that I was shown, and their losers are
   named in that order.
3. Exactly one rider leaves each round, until one remains.
4. The stopping beat is fixed before the round, and nothing that anyone does can change it.
5. Every hint is true: the music never stops on a beat that I was told is safe.
6. Nobody stands still, and nobody is ever left without a move.
7. Computer riders don't cheat: they know only their own hints and what everyone can see.
8. While two or more people ride, and until the music stops, nothing printed outside my private
   screen depends on my hints, except through the moves that I choose.
9. My private screen shows only my hints. It's hidden before play goes on, and when I quit or the
   input ends or fails. None of it is then left on a terminal that tells its height.
10. Nobody's hints are revealed before the music stops, and the reveal is exactly what each rider
    was told.
11. Advice is a move that I'm allowed to make, and exactly the one that a computer rider would make
    in my place. Asking for it, however often, changes nothing in the game.
12. A computer rider who knows the stop never gives up a certain seat, and I'm never advised to.

## Other rules
### The floor and the dash
- Each round draws a new order, new starting places and new hints.
- Riders may share a place on a ring.
- A block lasts until the blocker's next move. A beat's first mover is last on the next, so their
  block also bars everyone's next move. The menu, the tells and the computer's plans allow for that.
- The menu's fewest steps don't count a block that has to end before the music can stop.
- A blocker's own dash starts with a step to either ring.
- A rider who is beaten to one animal dashes for another, measured from where they stood.
- A rider who is equally near two free animals takes the first in the alphabet.

### Tells
- A rider looks unworried about this beat if their move leaves them seatless as things stand, when
  another would have put them nearer and in a seat. They look unworried about either of the next two
  beats if another move could have got them at least two steps nearer by then. "Nearer" goes by the
  menu's fewest steps.
- Each tell is announced once, and only for beats 3 to 10.
- "Ada notices…" appears for each person, as listed, without whose tells she'd have moved otherwise.
- Without `--people`, "Looking unworried" lists the rivals' tells about your possible stops. With it,
  that line lists everyone's tells for this beat and all later ones, even when one person is left.

### Computer riders
- A rider knows the stop when their own hints leave this beat as the only possible one, as they always
  do on beat 10. Tells don't count. A move is certain if it gets them a seat, on any animal, whatever
  legal moves the riders still to move on this beat make.
- A computer rider makes the move that it judges least risky. But if it knows the stop, and that move
  isn't certain while another is, it makes the first certain move in the menu's order.
- A computer rider always makes the same move from the same position, hints and tells.

### Questions and answers
- `help` and `quit` work at every question. After `help` the question is asked again, so on a private
  screen it's the next answer that hides it all.
- `advice` and `peek` work only at a question about a move, which lists them before `help`, and `peek`
  only while two or more people ride. The question is then asked again. After a private screen, the
  whole turn is printed again first.
- A peek shows the whisper and then the possible stops. Private advice is the only line on its screen.
- A wrong answer costs no turn. The end of the input counts as quitting, which exits with 0.
- Once every person is out, the remaining rounds can be watched. Their hints show only in the reveal.
- The reveal follows the line that says who's out, in the order for ties.
- A game's lines fit in 79 columns. A longer list of riders continues on an indented line. The one
  exception is the replay line, which is never split, so that it can be pasted.

### Options
- A seed fixes every round's stopping beat, however you play.
- A name's letters are A to Z. Its initial is shown as a capital, and the rest as typed, as in McKay.
- A bad name, the name You in any case, two names with one initial, fewer than two people, or more
  people than riders is refused with exit 2, and a message that names `--people` and says why.
- Six people make six riders by default. Computer riders fill up from Ada, Bram, Cleo, Dev, Esme and
  Finn, skipping any whose initial a person has.
- The people as listed, then the computer riders, take the places of You, Ada, Bram and so on, so
  names never change a deal, a stop or a computer's move. A round's opening private screens come in
  that order too.
