# Musical Carousel Seats

Musical chairs on a carousel, against friends and computer riders. Two rings carry too few animals
past you at different speeds. On each beat you step, cross or block a gap, and when the music stops,
everyone dashes for a seat. You're privately told three beats on which it won't stop, so spend those
getting into place. But if you look too calm, your rivals will guess what you know. After the dash,
everyone's hints are revealed, so you learn who was bluffing.

    stet build
    tmp/main                       # five riders, and a new game each time
    tmp/main --riders 5 --seed 7   # 2 to 6 riders. The same seed and moves replay a game
    tmp/main --people Mia,Tom      # 2 to 6 people at one terminal

The game begins with [its rules](src/help.txt). Type `left`, `right`, `cross`, `block`, `in`, `out`,
`advice`, `help` or `quit`, or just the first letter. With seed 7, `left` and then `right` bring you
(@) here:

```
         1     2     3     4     5     6     7     8     9     10    11    12
next   camel                          lion
OUTER                     Lion                                     Camel
         .     B     .     .     .     .     .     .     .     .     C     @
rail   =============   ===============   ===============   ===============[D]==
         A     .     .     .     .     .     .     .     .     .     .     .
INNER                    Horse  Swan
next                                       horse  swan

Order for moves and ties: Bram, Ada, Cleo, You, Dev
This beat is RISKY. Possible stops: 3 7 8 9 10
                   fewest steps to a seat
  move   to        beat 3   beat 4   beat 5   as things stand
  left   outer 11    0        1        1      NO SEAT
  right  outer 1     2        1        0      you get the Swan
Your move? (left, right, advice, help, quit)
```

The `next` rows show where the animals will be a beat later. For each beat, the menu shows the
shortest dash that you could have if nobody made a new block. "As things stand" leaves out the moves
still to come on this beat, which here is Dev's.

If you're unsure, type `advice` to see what a computer rider would do, knowing just what you know. It
costs no move, and you needn't follow it:

    In your place, a computer rider would step right to outer 1.

When your hints say that the music will stop on this beat, and some move gets you a seat whatever the
others do, the advice is such a move. Computer riders never give up a certain seat then, either.

## Playing with friends
Give `--people` names of 1 to 8 letters. Their initials mark them on the board, so those have to
differ. `--riders` counts everyone, and computer riders fill the other places. Each round begins with
a private screen for each person:

```
Everyone but Mia, look away. Mia, type show.
The organist whispers to you: "It won't stop on beats 4, 6 and 7."
Press Enter to hide this.
```

Hiding prints 100 empty lines, or as many as the terminal has rows at that moment, if that's more. If
the output isn't a terminal, as with `| tee`, or its height can't be learned, it prints 100, which may
not clear a taller screen. Nothing is erased, so **people are trusted not to scroll back,** or to bring
old lines back by making the window taller. Ctrl-C, like any other signal, hides nothing.

Everyone watches the turns, which leave out the possible stops. On yours, type `peek` to see your hints
and possible stops in private, which costs no move. Advice comes on your private screen too, since it
could give your hints away. Once only one person rides, all of that is printed openly. `quit` ends the
game for everyone.

## What's proved
The proofs cover the rules, and what each message is worked out from. They don't cover its wording, or
when and whether it's printed. So **it's only tested that your hints are never printed in front of
other people.** Nor do the proofs rule out a crash or a hang.

**The floor**
- Each move leads where the rules say, and is allowed unless it goes into or through a gap that
  someone is in. A gap holds only one rider.
- Between beats, outer animals go 2 places and inner ones 3, and the first rider goes to the back.
- There's one animal too few. The animals are all different, and no two share a place on a ring.
- Every rider gets one turn on each beat, always has at least two moves, and ends up somewhere else.

**The dash**
- A dash is as long as the shortest walk to that animal, from a ring or from a gap, with 3 extra
  steps to squeeze past a blocker.
- Each animal seats one rider, and all riders but one get one animal each.
- The shortest dashes are settled first, and ties go to the rider who's earlier in the order. A
  rider who's equally near two free animals takes the first in a fixed list. That the list is
  alphabetical is only tested.
- The dash waits for the music to stop. It removes the rider who got no seat, and nobody else. A
  game that's played to the end goes on until one rider remains.
- The board and the order that come with the dash are the ones that it was settled on.

**The secrets**
- A round is dealt once, and nothing changes its stopping beat or its hints afterward. The music
  stops on exactly that beat.
- Each rider is told three different beats from 3 to 10, and the music never stops on one of them.
- What a rider knows is their own hints and what everyone can see, and not the stopping beat. Tells are
  worked out only from what everyone can see. But the line "Ada notices…" depends on her hints, and so
  gives away a little about them.
- A computer rider chooses every move from just what it knows.
- Your whisper, possible stops and advice are worked out from just what you know. The real stop is
  always among your possible stops.
- While two or more people ride and the music plays, your hints are only looked up while your own
  private screen is open, and no other person's are looked up then. The turns that everyone watches
  are worked out with no hints.
- A private screen opens only on the answer `show` or `s`. It's hidden before the next screen, turn
  or move, even if someone types `quit`, or the input ends or can't be read. Ctrl-C doesn't hide it.
  That its question names the right person is only tested.
- Hiding asks for the height of the output's terminal, and prints that many empty lines, or 100 if
  that's more or there's no answer. That those clear the screen is only tested.
- The reveal waits for the music to stop. It has a line for each rider of that round, in the order
  for ties, which is worked out from the hints that they were dealt.

**Computer riders and advice**
- If a computer rider's own hints leave this beat as the only possible stop, and some move gets it a
  seat whatever legal moves the riders after it make, then it makes such a move.
- Advice is a move that you're allowed to make, and is the one that a computer rider would choose in
  your place, as the round stands. So it keeps a certain seat in the same way.
- Asking is never taken for a move. That the game plays the move that you do type is only tested.

## What's only tested
- Everything that's read and printed. [A referee](src/referee.tests) replays whole games from their
  text, for one to six people. It checks each move, board, order, dash and private screen, the whisper
  against the possible stops and the reveal, every row of the menu, the winner, and that advice is a
  legal move.
- That the riders who lost a tie are named in the order for ties.
- That a rival is said to notice you exactly when your tells changed its move.
- That the same seed and moves give the same game whether or not anyone asks for advice, and that
  people who take computer riders' places are advised to make just the moves that those riders made.
- Which lists of people are refused, which computer riders fill up, that every rider's mark is
  different, and that names don't change a seed's deals, stops or computer moves.
- That the draws are fair: any beat from 3 to 10 may be the stop, a hand of hints doesn't point to
  it, two riders share a hand only by chance, and no starting place in the order is much better
  than another.
- That the animals are shared evenly between the rings, and that a seed's stopping beats are the
  same however you play.
- The menu's fewest steps, and which moves look unworried. Both are compared with
  [a model](src/futures.tests) that plays out everyone's moves for three beats.
- That a computer rider drops its plan only to keep a certain seat, and then for the first certain
  move in the menu.
- How well computer riders play: they beat chasing the nearest seat, do better with hints, can be
  bluffed, and head for the shortest dash when they know that the stop is a beat or two away.
- That a game ends, and doesn't crash. Some indexes, and the conditions that functions `require`,
  are checked at run time, and a bug there would stop the game.
