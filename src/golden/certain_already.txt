$ --riders 3 --seed 8
MUSICAL CAROUSEL SEATS

There's one animal too few. Get a seat each time the music stops, and be the
last rider left.

THE RINGS  On each beat, outer animals go 2 places right and inner ones go 3,
           past you (@) and the other riders. Place 12 leads round to place 1.
YOUR MOVE  You must move on every beat. Type a word or its first letter:
             left, right  step one place along your ring
             cross        go to the other ring, by the gap at 3, 6, 9 or 12
             block        stand in that gap. Nobody else can use it, except in
                          the dash, when squeezing past costs 3 extra steps
             in, out      leave the gap, as you must on the next beat
THE MUSIC  It stops once everyone has moved on a secret beat from 3 to 10. Each
           rider is privately told 3 beats that are safe. Use yours to get into
           place for the risky ones.
THE DASH   The shortest dash is settled first, then the next, and so on. Ties
           go to whoever moved first. Each beat, the first mover becomes last.
TELLS      A rider who strays from the seats by choice looks unworried about
           that beat. Rivals will guess that it's safe, so you can bluff them.
THE MENU   "As things stand" leaves out the moves still to come on this beat.
           Type advice to see what a computer rider would do in your place.

=== Round 1: 3 riders, 2 animals ===
The organist whispers to you: "It won't stop on beats 5, 7 and 10."

--- Beat 1 ---

         1     2     3     4     5     6     7     8     9     10    11    12
next                                                         horse
OUTER                                            Horse
         .     .     .     .     .     B     .     @     .     .     .     .
rail   =============   ===============   ===============   ===============   ==
         .     .     .     .     .     .     .     .     .     .     .     A
INNER                                Camel
next                                                   camel

Order for moves and ties: You, Ada, Bram
This beat is safe. Possible stops: 3 4 6 8 9
                   fewest steps to a seat
  move   to        beat 1   beat 2   beat 3   as things stand
  left   outer 7     1        2        3      you get the Horse
  right  outer 9     1        0        1      you get the Horse
Your move? (left, right, advice, help, quit)
> right
You step right to outer 9.
Ada crosses to outer 12.
Bram steps left to outer 5.

--- Beat 2 ---
Ada steps right to outer 1.
Bram steps left to outer 4.

         1     2     3     4     5     6     7     8     9     10    11    12
next                                                                     horse
OUTER                                                        Horse
         A     .     .     B     .     .     .     .     @     .     .     .
rail   =============   ===============   ===============   ===============   ==
         .     .     .     .     .     .     .     .     .     .     .     .
INNER                                                  Camel
next                                                                     camel

Order for moves and ties: Ada, Bram, You
This beat is safe. Possible stops: 3 4 6 8 9
                   fewest steps to a seat
  move   to        beat 2   beat 3   beat 4   as things stand
  left   outer 8     2        3        4      you get the Camel
  right  outer 10    0        1        2      you get the Horse
  cross  inner 9     0        2        4      you get the Camel
  block  gap 9       1        3        4      you get the Camel
Your move? (left, right, cross, block, advice, help, quit)
> cross
You cross to inner 9, looking unworried about beat 4.

--- Beat 3 ---
Bram steps left to outer 3.

         1     2     3     4     5     6     7     8     9     10    11    12
next         horse
OUTER                                                                    Horse
         A     .     B     .     .     .     .     .     .     .     .     .
rail   =============   ===============   ===============   ===============   ==
         .     .     .     .     .     .     .     .     @     .     .     .
INNER                                                                    Camel
next               camel

Order for moves and ties: Bram, You, Ada
This beat is RISKY. Possible stops: 3 4 6 8 9
                   fewest steps to a seat
  move   to        beat 3   beat 4   beat 5   as things stand
  left   inner 8     4        4        0      NO SEAT
  right  inner 10    2        4        2      you get the Camel
  cross  outer 9     3        4        2      NO SEAT
  block  gap 9       4        5        2      NO SEAT
Your move? (left, right, cross, block, advice, help, quit)
> block
You block gap 9, looking unworried about beats 3 and 5.
Ada steps right to outer 2.

--- Beat 4 ---

         1     2     3     4     5     6     7     8     9     10    11    12
next                     horse
OUTER        Horse
         .     A     B     .     .     .     .     .     .     .     .     .
rail   =============   ===============   ===============[@]===============   ==
         .     .     .     .     .     .     .     .     .     .     .     .
INNER              Camel
next                                 camel

Order for moves and ties: You, Ada, Bram
This beat is RISKY. Possible stops: 4 6 8 9
                   fewest steps to a seat
  move   to        beat 4   beat 5   beat 6   as things stand
  in     inner 9     6        2        0      NO SEAT
  out    outer 9     5        3        0      NO SEAT
Your move? (in, out, advice, help, quit)
> out
You step out to outer 9.
Ada steps right to outer 3.
Bram steps left to outer 2, looking unworried about beat 6.

--- Beat 5 ---
Ada crosses to inner 3, looking unworried about beat 6.
Bram steps left to outer 1, looking unworried about beat 5.

         1     2     3     4     5     6     7     8     9     10    11    12
next                                 horse
OUTER                    Horse
         B     .     .     .     .     .     .     .     @     .     .     .
rail   =============   ===============   ===============   ===============   ==
         .     .     A     .     .     .     .     .     .     .     .     .
INNER                                Camel
next                                                   camel

Order for moves and ties: Ada, Bram, You
This beat is safe. Possible stops: 6 8 9
Looking unworried: Bram and Ada about 6
                   fewest steps to a seat
  move   to        beat 5   beat 6   beat 7   as things stand
  left   outer 8     3        1        0      you get the Camel
  right  outer 10    5        1        0      you get the Camel
  cross  inner 9     3        1        0      you get the Camel
  block  gap 9       4        0        0      you get the Camel
Your move? (left, right, cross, block, advice, help, quit)
> left
You step left to outer 8.

--- Beat 6 ---
Bram steps left to outer 12.

         1     2     3     4     5     6     7     8     9     10    11    12
next                                             horse
OUTER                                Horse
         .     .     .     .     .     .     .     @     .     .     .     B
rail   =============   ===============   ===============   ===============   ==
         .     .     A     .     .     .     .     .     .     .     .     .
INNER                                                  Camel
next                                                                     camel

Order for moves and ties: Bram, You, Ada
This beat is RISKY. Possible stops: 6 8 9
Looking unworried: Bram and Ada about 6
                   fewest steps to a seat
  move   to        beat 6   beat 7   beat 8   as things stand
  left   outer 7     1        0        1      you get the Horse
  right  outer 9     1        0        1      you get the Camel
Your move? (left, right, advice, help, quit)
> left
You step left to outer 7.
Ada steps left to inner 2.

--- Beat 7 ---

         1     2     3     4     5     6     7     8     9     10    11    12
next                                                         horse
OUTER                                            Horse
         .     .     .     .     .     .     @     .     .     .     .     B
rail   =============   ===============   ===============   ===============   ==
         .     A     .     .     .     .     .     .     .     .     .     .
INNER                                                                    Camel
next               camel

Order for moves and ties: You, Ada, Bram
This beat is safe. Possible stops: 8 9
                   fewest steps to a seat
  move   to        beat 7   beat 8   beat 9   as things stand
  left   outer 6     2        3        0      you get the Horse
  right  outer 8     0        1        1      you get the Horse
Your move? (left, right, advice, help, quit)
> right
You step right to outer 8.
Ada steps left to inner 1.
Bram blocks gap 12, looking unworried about beats 7 and 8.

--- Beat 8 ---
Ada steps left to inner 12.
Bram steps out to outer 12.

         1     2     3     4     5     6     7     8     9     10    11    12
next                                                                     horse
OUTER                                                        Horse
         .     .     .     .     .     .     .     @     .     .     .     B
rail   =============   ===============   ===============   ===============   ==
         .     .     .     .     .     .     .     .     .     .     .     A
INNER              Camel
next                                 camel

Order for moves and ties: Ada, Bram, You
This beat is RISKY. Possible stops: 8 9
Looking unworried: Bram about 8
                   fewest steps to a seat
  move   to        beat 8   beat 9   beat 10  as things stand
  left   outer 7     3        1        1      NO SEAT
  right  outer 9     1        2        0      you get the Horse
Your move? (left, right, advice, help, quit)
> right
You step right to outer 9.

--- Beat 9 ---
Bram blocks gap 12, looking unworried about beat 10.

         1     2     3     4     5     6     7     8     9     10    11    12
next         horse
OUTER                                                                    Horse
         .     .     .     .     .     .     .     .     @     .     .     .
rail   =============   ===============   ===============   ===============[B]==
         .     .     .     .     .     .     .     .     .     .     .     A
INNER                                Camel
next                                                   camel

Order for moves and ties: Bram, You, Ada
The music WILL stop on this beat.
                   fewest steps to a seat
  move   to        beat 9   beat 10  as things stand
  left   outer 8     3        1      you get the Camel
  right  outer 10    2        1      you get the Camel
  cross  inner 9     3        1      you get the Camel
  block  gap 9       4        0      you get the Camel
Your move? (left, right, cross, block, advice, help, quit)
> advice
In your place, a computer rider would block gap 9.
Your move? (left, right, cross, block, advice, help, quit)
> right
You step right to outer 10.
Ada steps right to inner 1, looking unworried about beat 10.

*** The music stops on beat 9! ***

         1     2     3     4     5     6     7     8     9     10    11    12
next         horse
OUTER                                                                    Horse
         .     .     .     .     .     .     .     .     .     @     .     .
rail   =============   ===============   ===============   ===============[B]==
         A     .     .     .     .     .     .     .     .     .     .     .
INNER                                Camel
next                                                   camel

Order for moves and ties: Bram, You, Ada
  Bram dashes 1 step to the Horse.
  You dash 5 steps to the Camel, winning a tie with Ada.
Ada is left without a seat, and out of the game.
  Bram knew that beats 5, 6 and 7 were safe.
  You knew that beats 5, 7 and 10 were safe.
  Ada knew that beats 4, 8 and 10 were safe.

Press Enter to play round 2, or type quit.
> quit
You step off the carousel.
To ride this one again: --riders 3 --seed 8
