# Musical Carousel Seats

Musical chairs on a carousel, against computer riders. Two rings carry too few animals past you at
different speeds. On each beat you step, cross or block a gap, and when the music stops, everyone
dashes for a seat. You're privately told three beats on which it won't stop, so spend those getting
into place. But if you look too calm, your rivals will guess what you know.

    stet build
    tmp/main                       # five riders, and a new game each time
    tmp/main --riders 5 --seed 7   # 2 to 6 riders. The same seed and moves replay a game

The game begins with [its rules](src/help.txt). Type `left`, `right`, `cross`, `block`, `in`, `out`,
`help` or `quit`, or just the first letter. With seed 7, `left` and then `right` bring you (@) here:

```
         1     2     3     4     5     6     7     8     9     10    11    12
next   camel                          lion
OUTER                     Lion                                     Camel
         .     B     .     .     .     .     .     .     .     .     C     @
rail   =============   ===============   ===============   ===============[D]==
         A     .     .     .     .     .     .     .     .     .     .     .
INNER                    Horse  Swan
next                                       horse  swan

Order for moves and ties: Bram, Ada, Cleo, You, Dev
This beat is RISKY. Possible stops: 3 7 8 9 10
                   fewest steps to a seat
  move   to        beat 3   beat 4   beat 5   as things stand
  left   outer 11    0        1        1      NO SEAT
  right  outer 1     2        1        0      you get the Swan
Your move? (left, right, help, quit)
```

The `next` rows show where the animals will be a beat later. For each beat, the menu shows the
shortest dash that you could have if nobody made a new block. "As things stand" leaves out the moves
still to come on this beat, which here is Dev's.

## What's proved
The proofs are about calls that return, and stop short of the text that's read and printed.

**The floor**
- Each move leads where the rules say, and is allowed unless it goes into or through a gap that
  someone is in. A gap holds only one rider.
- Between beats, outer animals go 2 places and inner ones 3, and the first rider goes to the back.
- There's one animal too few. The animals are all different, and no two share a place on a ring.
- Every rider gets one turn on each beat, always has at least two moves, and ends up somewhere else.

**The dash**
- A dash is as long as the shortest walk to that animal, from a ring or from a gap, with 3 extra
  steps to squeeze past a blocker.
- Each animal seats one rider, and all riders but one get one animal each.
- The shortest dashes are settled first, and ties go to the rider who's earlier in the order. A
  rider who's equally near two free animals takes the one that's listed first. That the list is
  alphabetical is only tested.
- The dash waits for the music to stop. It removes the rider who got no seat, and nobody else. A
  game that's played to the end has one dash for each rider but one.
- The dash's board and order are drawn from the floor that it was settled on. The drawing itself is
  only tested.

**The secrets**
- A round is dealt once, and nothing changes its stopping beat or its hints afterward. The music
  stops on exactly that beat.
- Each rider is told three different beats from 3 to 10, and the music never stops on one of them.
- The view of a round that a rider is given holds their own hints. It doesn't depend on the stopping
  beat or on the others' hints, apart from what their moves have shown. Tells are worked out only
  from what everyone can see.
- Every move of a computer rider is the one that it chooses from its own view. It's given nothing
  else, not even a random generator.
- Your whisper and your turns are written from your own view, and the real stop is always among
  that view's possible stops. Putting them into words is only tested.
- You're told that a rival changes course exactly when your tells changed its move. That line isn't
  part of your view: it depends on the rival's hints, and so gives away a little about them.

## What's only tested
- Everything that's read and printed. [A referee](src/referee.tests) replays whole games from their
  text, and checks each move, board, order and dash, the whisper against the possible stops, and
  every row of the menu.
- That the draws are fair: any beat from 3 to 10 may be the stop, a hand of hints doesn't point to
  it, two riders share a hand only by chance, and no starting place in the order is much better
  than another.
- That the animals are shared evenly between the rings, and that a seed's stopping beats are the
  same however you play.
- The menu's fewest steps, and which moves look unworried. Both are compared with
  [a model](src/futures.tests) that plays out everyone's moves for three beats.
- How well computer riders play: they beat chasing the nearest seat, do better with hints, can be
  bluffed, and head for the shortest dash when they know that the stop is a beat or two away.
- That a game ends, and doesn't crash. Some indexes, and the conditions that functions `require`,
  are checked at run time, and a bug there would stop the game.
