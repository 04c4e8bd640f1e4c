# Musical Carousel Seats

Musical chairs on a carousel, against computer riders. Two rings carry too few animals past you at
different speeds. On each beat you step, cross or block a gap, and when the music stops, everyone
dashes for a seat. You're privately told three beats on which it won't stop, so spend those getting
into place. But if you look too calm, your rivals will guess what you know.

    stet build
    tmp/main                       # five riders, and a new game each time
    tmp/main --riders 5 --seed 7   # 2 to 6 riders. The same seed and moves replay a game

The game begins with [its rules](src/help.txt). Type `left`, `right`, `cross`, `block`, `in`, `out`,
`help` or `quit`, or just the first letter. With seed 7, `left` and then `right` bring you (@) here:

```
         1     2     3     4     5     6     7     8     9     10    11    12
next   camel                          lion
OUTER                     Lion                                     Camel
         .     B     .     .     .     .     .     .     .     .     C     @
rail   =============   ===============   ===============   ===============[D]==
         A     .     .     .     .     .     .     .     .     .     .     .
INNER                    Horse  Swan
next                                       horse  swan

Order for moves and ties: Bram, Ada, Cleo, You, Dev
This beat is RISKY. Possible stops: 3 7 8 9 10
                   fewest steps to a seat
  move   to        beat 3   beat 4   beat 5   as things stand
  left   outer 11    0        1        1      NO SEAT
  right  outer 1     2        1        0      you get the Swan
Your move? (left, right, help, quit)
```

The `next` rows show where the animals will be a beat later. For later beats, the menu shows the
closest that you could get if no gap were blocked. "As things stand" leaves out the moves still to
come on this beat, which here is Dev's.

## What's proved
- Each animal seats one rider, and all riders but one get one animal each.
- The shortest dashes are settled first, and ties go to the rider who's earlier in the order.
  Measuring a dash is only tested, against a step-by-step search.
- The end of a round removes the rider who got no seat, and nobody else.
- No move changes the stopping beat or the hints. The music stops on exactly that beat, and never
  on one that any rider was told is safe.
- Every rider gets one turn on each beat, always has at least two moves, and ends up somewhere else.
- The view of a round that a rider is given doesn't depend on the stopping beat or on the others'
  hints, apart from what their moves have shown. Computer riders choose from that view alone.

## What's only tested
- How the rings turn, where each move leads, and how blocks work.
- Which moves look unworried, and how well computer riders play: they beat chasing the nearest seat,
  do better with hints, and can be bluffed.
- That no starting place in the order is much better than another.
- Everything that's read and printed. A referee checks whole games from their text.
