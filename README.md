# Musical Carousel Seats

This is musical chairs on a carousel, played in a terminal against computer riders, your friends or
both. Two rings carry too few animals past you at different speeds. When the music stops, everyone
dashes for a seat, and the rider who gets none is out. The last rider left wins.

## Playing alone
Build the game, and start it:

    stet build
    tmp/main

That seats five riders, and deals a new game each time. `--riders` takes a number from 2 to 6, and
`--seed` chooses the game, so the same seed and moves replay it.

The game begins by printing [its rules](src/help.txt). There's always one animal too few. On each beat,
the outer ring carries its animals 2 places and the inner ring 3, but neither carries you. You have to
move on every beat, by typing a word or just its first letter:

- `left` and `right` step one place along your ring.
- `cross` takes you to the other ring through a gap in the rail, which is the only way across.
- `block` stands you in that gap, which holds one rider. Others can only get past you in the dash, for
  3 extra steps.
- `in` and `out` leave the gap, as you must on the next beat.

The music stops on a secret beat from 3 to 10, once everyone has moved. The shortest dashes win the
seats, and ties go to whoever moved first. On each new beat, the first mover becomes the last.

Each rider gets three *hints*, which are beats on which the music won't stop, so spend those getting
into place. But if you stray from the seats by choice, everyone is told that you look unworried about
that beat. That's called a *tell*. Computer riders take it as a sign that the beat is safe, so you can
bluff them. When one does change course, the game says so, as in "Ada notices how calm you look", which
gives away a little about her own hints. After the dash, everyone's hints are revealed, and you learn
who was bluffing.

You can also type `help` for the rules, `quit` to stop, or `advice` to see what a computer rider would
do, knowing just what you know. Advice costs no move, and you needn't follow it.

### An example
This command steps left and then right, asks for advice, and shows the end of what's printed:

    printf 'left\nright\nadvice\n' | tmp/main --seed 7 | tail -n 20

```
         1     2     3     4     5     6     7     8     9     10    11    12
next   camel                          lion
OUTER                     Lion                                     Camel
         .     B     .     .     .     .     .     .     .     .     C     @
rail   =============   ===============   ===============   ===============[D]==
         A     .     .     .     .     .     .     .     .     .     .     .
INNER                    Horse  Swan
next                                       horse  swan

Order for moves and ties: Bram, Ada, Cleo, You, Dev
This beat is RISKY. Possible stops: 3 7 8 9 10
                   fewest steps to a seat
  move   to        beat 3   beat 4   beat 5   as things stand
  left   outer 11    0        1        1      NO SEAT
  right  outer 1     2        1        0      you get the Swan
Your move? (left, right, advice, help, quit)
In your place, a computer rider would step right to outer 1.
Your move? (left, right, advice, help, quit)
You step off the carousel.
To ride this one again: --riders 5 --seed 7
```

You are the @, and Dev is blocking gap 12. The `next` rows show where the animals will be a beat later.
For each move and beat, the menu shows the shortest dash that you could have if nobody made a new
block. "As things stand" leaves out the moves still to come on this beat, which here is Dev's.

## Playing with friends
Two to six people can share one terminal:

    tmp/main --people Mia,Tom

A name has 1 to 8 letters. Your initials mark you on the board, so those have to differ. `--riders`
counts everyone, and computer riders fill the other places. Each round begins with a private screen
for each person, which opens when they type `show`. With `--riders 2 --seed 7`, Mia's is:

```
Everyone but Mia, look away. Mia, type show.
The organist whispers to you: "It won't stop on beats 4, 6 and 7."
Press Enter to hide this.
```

Everyone watches the turns, so those leave out the possible stops. On yours, type `peek` to see your
hints and possible stops in private, which costs no move. Advice comes on your private screen too,
since it could give your hints away. Once only one person rides, all of that is printed openly. `quit`
ends the game for everyone.

### The limits of hiding
Hiding prints 100 empty lines, or as many as the terminal has rows at that moment, if that's more. If
the output isn't a terminal, as with `| tee`, or its height can't be learned, it prints 100, which may
not clear a taller screen. Nothing is erased, so **people are trusted not to scroll back,** or to bring
old lines back by making the window taller. Ctrl-C, like any other signal, hides nothing.

## What's proved
`stet prove` checks these for every game. It covers the rules, and what messages are worked out from.

- **Moves.** The riders, the animals and the order move as the rules say. Every rider gets one turn on
  each beat, always has at least two moves, and never stands still.
- **The dash.** Each dash is the shortest walk to its animal. The shortest are settled first, and ties
  go by the order. Each animal seats one rider, and just the one without a seat leaves the game. A game
  that's played to the end goes on until one rider remains.
- **Hints.** Nothing changes a round's stop or hints once they're dealt, and the music stops on exactly
  that beat. Every hint is true, so the real stop is always among your possible stops. The reveal waits
  for the music to stop, and is worked out from the hints that each rider was dealt.
- **Secrecy.** While two or more people ride and the music plays, your hints are only looked up while
  your own private screen is open. It opens only on `show` or `s`. Its empty lines are printed before
  play goes on, and also if someone quits, or the input ends or can't be read. Tells are worked out
  only from what everyone can see.
- **Computer riders.** They choose from just their own hints and what everyone can see. If those hints
  say that the music will stop on this beat, they never give up a seat that a move would make certain.
- **Advice.** It's a legal move, and the one that a computer rider would choose in your place. Asking
  for it is never taken for a move.

## What's only tested
`stet test --scripts` checks these on sample games. [A referee](src/referee.tests) replays whole games
from their text, and those in [src/golden](src/golden) have to match word for word.

- All wording is only tested, and so is when it's printed. So **it's only tested that your hints are
  never printed in front of other people,** that a private screen calls the right person, and that
  its empty lines clear the screen.
- The game plays the move that you type, and asking for advice changes nothing in it.
- A tie's losers are named in order, and a choice between equally near animals goes by the alphabet.
- The menu's fewest steps and the tells agree with [a slow model](src/futures.tests), and a rival is
  said to notice you just when your tells changed its move.
- The draws are fair, and the animals are shared evenly between the rings. Names don't change a seed's
  game, and moves don't change its stops. Bad options are refused, and riders' marks all differ.
- Computer riders beat chasing the nearest seat, do better with hints and can be bluffed. They drop a
  plan only to keep a certain seat.
- A game ends, and doesn't crash. Some checks are made as it runs, and a bug there would stop it.
