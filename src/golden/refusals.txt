$ --riders 2 --seed 198
MUSICAL CAROUSEL SEATS

There's one animal too few. Get a seat each time the music stops, and be the
last rider left.

THE RINGS  On each beat, outer animals go 2 places right and inner ones go 3,
           past you (@) and the other riders. Place 12 leads round to place 1.
YOUR MOVE  You must move on every beat. Type a word or its first letter:
             left, right  step one place along your ring
             cross        go to the other ring, by the gap at 3, 6, 9 or 12
             block        stand in that gap. Nobody else can use it, except in
                          the dash, when squeezing past costs 3 extra steps
             in, out      leave the gap, as you must on the next beat
THE MUSIC  It stops once everyone has moved on a secret beat from 3 to 10. Each
           rider is privately told 3 beats that are safe. Use yours to get into
           place for the risky ones.
THE DASH   The shortest dash is settled first, then the next, and so on. Ties
           go to whoever moved first. Each beat, the first mover becomes last.
TELLS      A rider who strays from the seats by choice looks unworried about
           that beat. Rivals will guess that it's safe, so you can bluff them.
THE MENU   "As things stand" leaves out the moves still to come on this beat.
           Type advice to see what a computer rider would do in your place.

=== Round 1: 2 riders, 1 animal ===
The organist whispers to you: "It won't stop on beats 6, 8 and 9."

--- Beat 1 ---

         1     2     3     4     5     6     7     8     9     10    11    12
next   camel
OUTER                                                              Camel
         .     .     .     .     .     .     .     .     .     @     .     .
rail   =============   ===============   ===============   ===============   ==
         .     .     .     .     A     .     .     .     .     .     .     .
INNER
next

Order for moves and ties: You, Ada
This beat is safe. Possible stops: 3 4 5 7 10
                   fewest steps to a seat
  move   to        beat 1   beat 2   beat 3   as things stand
  left   outer 9     2        3        4      you get the Camel
  right  outer 11    0        1        2      you get the Camel
Your move? (left, right, advice, help, quit)
> cross
There's no gap here.
Your move? (left, right, advice, help, quit)
> in
You aren't in a gap. To change rings, cross.
Your move? (left, right, advice, help, quit)
> wait
That isn't a move, and you can't stand still.
Your move? (left, right, advice, help, quit)
> left
You step left to outer 9, looking unworried about beat 3.
Ada steps right to inner 6, looking unworried about beat 3.

--- Beat 2 ---
Ada crosses to outer 6.

         1     2     3     4     5     6     7     8     9     10    11    12
next               camel
OUTER  Camel
         .     .     .     .     .     A     .     .     @     .     .     .
rail   =============   ===============   ===============   ===============   ==
         .     .     .     .     .     .     .     .     .     .     .     .
INNER
next

Order for moves and ties: Ada, You
This beat is safe. Possible stops: 3 4 5 7 10
Looking unworried: Ada about 3
                   fewest steps to a seat
  move   to        beat 2   beat 3   beat 4   as things stand
  left   outer 8     5        4        1      NO SEAT
  right  outer 10    3        4        3      you get the Camel
  cross  inner 9     5        6        3      NO SEAT
  block  gap 9       5        6        3      NO SEAT
Your move? (left, right, cross, block, advice, help, quit)
> block
You block gap 9, looking unworried about beat 4.

--- Beat 3 ---

         1     2     3     4     5     6     7     8     9     10    11    12
next                           camel
OUTER              Camel
         .     .     .     .     .     A     .     .     .     .     .     .
rail   =============   ===============   ===============[@]===============   ==
         .     .     .     .     .     .     .     .     .     .     .     .
INNER
next

Order for moves and ties: You, Ada
This beat is RISKY. Possible stops: 3 4 5 7 10
Looking unworried: Ada about 3
                   fewest steps to a seat
  move   to        beat 3   beat 4   beat 5   as things stand
  in     inner 9     7        4        1      NO SEAT
  out    outer 9     6        3        0      NO SEAT
Your move? (in, out, advice, help, quit)
> left
You have to leave the gap: in or out.
Your move? (in, out, advice, help, quit)
> out
You step out to outer 9.
Ada steps right to outer 7.

--- Beat 4 ---
Ada steps right to outer 8.

         1     2     3     4     5     6     7     8     9     10    11    12
next                                       camel
OUTER                          Camel
         .     .     .     .     .     .     .     A     @     .     .     .
rail   =============   ===============   ===============   ===============   ==
         .     .     .     .     .     .     .     .     .     .     .     .
INNER
next

Order for moves and ties: Ada, You
This beat is RISKY. Possible stops: 4 5 7 10
                   fewest steps to a seat
  move   to        beat 4   beat 5   beat 6   as things stand
  left   outer 8     3        0        1      NO SEAT
  right  outer 10    5        2        1      NO SEAT
  cross  inner 9     5        2        0      NO SEAT
  block  gap 9       5        2        0      NO SEAT
Your move? (left, right, cross, block, advice, help, quit)
> block
You block gap 9, looking unworried about beat 5.

--- Beat 5 ---

         1     2     3     4     5     6     7     8     9     10    11    12
next                                                   camel
OUTER                                      Camel
         .     .     .     .     .     .     .     A     .     .     .     .
rail   =============   ===============   ===============[@]===============   ==
         .     .     .     .     .     .     .     .     .     .     .     .
INNER
next

Order for moves and ties: You, Ada
This beat is RISKY. Possible stops: 5 7 10
                   fewest steps to a seat
  move   to        beat 5   beat 6   beat 7   as things stand
  in     inner 9     3        0        1      NO SEAT
  out    outer 9     2        1        0      NO SEAT
Your move? (in, out, advice, help, quit)
> in
You step in to inner 9.
Ada steps right to outer 9.

--- Beat 6 ---
Ada blocks gap 9, looking unworried about beats 7 and 8.

         1     2     3     4     5     6     7     8     9     10    11    12
next                                                               camel
OUTER                                                  Camel
         .     .     .     .     .     .     .     .     .     .     .     .
rail   =============   ===============   ===============[A]===============   ==
         .     .     .     .     .     .     .     .     @     .     .     .
INNER
next

Order for moves and ties: Ada, You
This beat is safe. Possible stops: 7 10
Looking unworried: Ada about 7
                   fewest steps to a seat
  move   to        beat 6   beat 7   beat 8   as things stand
  left   inner 8     5        3        4      NO SEAT
  right  inner 10    5        3        2      NO SEAT
Your move? (left, right, advice, help, quit)
> cross
Someone is blocking that gap.
Your move? (left, right, advice, help, quit)
> right
You step right to inner 10.

--- Beat 7 ---

         1     2     3     4     5     6     7     8     9     10    11    12
next   camel
OUTER                                                              Camel
         .     .     .     .     .     .     .     .     .     .     .     .
rail   =============   ===============   ===============[A]===============   ==
         .     .     .     .     .     .     .     .     .     @     .     .
INNER
next

Order for moves and ties: You, Ada
This beat is RISKY. Possible stops: 7 10
Looking unworried: Ada about 7
                   fewest steps to a seat
  move   to        beat 7   beat 8   beat 9   as things stand
  left   inner 9     3        4        5      NO SEAT
  right  inner 11    3        2        3      you get the Camel
Your move? (left, right, advice, help, quit)
> right
You step right to inner 11.
Ada steps out to outer 9.

*** The music stops on beat 7! ***

         1     2     3     4     5     6     7     8     9     10    11    12
next   camel
OUTER                                                              Camel
         .     .     .     .     .     .     .     .     A     .     .     .
rail   =============   ===============   ===============   ===============   ==
         .     .     .     .     .     .     .     .     .     .     @     .
INNER
next

Order for moves and ties: You, Ada
  Ada dashes 2 steps to the Camel.
You are left without a seat, and out of the game.
  You knew that beats 6, 8 and 9 were safe.
  Ada knew that beats 3, 4 and 10 were safe.

Ada wins, as the last rider left!
To ride this one again: --riders 2 --seed 198
