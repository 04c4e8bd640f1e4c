# Notes

## Open questions about the spec
- **Do the rings carry the riders too?** Here they carry only the animals, faster than anyone walks.
  If riders were carried, they could hover by one animal all round, and hints would be worth little.
- **What is a gap?** Here it's an opening in a rail between the rings, and the only way across. You
  block one by stepping into it, and must step out on the next beat, so it isn't standing still.
- **How many people play?** One, against computer riders, since a shared screen can't keep hints
  private.
- **May "Ada notices how calm you look" give away something of her hints?** Here it does, since only
  a beat that she fears can change her move. If you've looked calm about just one beat that may be
  the stop, that line raises its odds from about 26% to 40%. Without the line her hints would be more
  private, but you couldn't see a bluff work.
- **Should the menu's "as things stand" allow for the riders who still have to move?** Here it
  doesn't. With five riders, nearly 1 row in 100 says that you get a seat, or don't, when every way
  that they can move ends otherwise. It could say "sure", "maybe" or "no seat", which would do more
  of the player's thinking.

## Rules that must always hold
1. An animal seats one rider, and nobody takes two animals.
2. The shortest dashes are settled first, and ties go by the order that I was shown.
3. Exactly one rider leaves each round, until one remains.
4. The stopping beat is fixed before the round, and nothing that anyone does can change it.
5. Every hint is true: the music never stops on a beat that I was told is safe.
6. Nobody stands still, and nobody is ever left without a move.
7. Computer riders don't cheat: they know only their own hints and what everyone can see.

## Other rules
- Riders may share a place on a ring, but a gap holds only one.
- A block lasts until the blocker's next move. A blocker's own dash starts with a step to either ring.
- A beat's first mover is last on the next, so their block also bars everyone's next move. The menu,
  the tells and the computer's plans all allow for that.
- The menu's fewest steps don't count a block that has to end before the music can stop.
- A rider who is beaten to one animal dashes for another, measured from where they stood.
- A rider who is equally near two free animals takes the first in the alphabet.
- Each round draws a new order, new starting places and new hints, and shares the animals evenly
  between the rings.
- A rider looks unworried about this beat if their move leaves them seatless as things stand, when
  another would have put them nearer and in a seat. They look unworried about either of the next two
  beats if another move could have got them at least two steps nearer by then. "Nearer" goes by the
  menu's fewest steps.
- Each tell is announced once, and only for beats 3 to 10. You're told when yours changes a rival's move.
- A computer rider always makes the same move from the same position, hints and tells.
- A seed fixes every round's stopping beat, however you play.
- A game's lines fit in 79 columns. A longer list of riders continues on an indented line.
- Once you're out, you can watch the remaining rounds, with no hints.
- A wrong answer costs no turn. The end of the input counts as quitting, which exits with 0.
