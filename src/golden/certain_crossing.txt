$ --riders 5 --seed 118
MUSICAL CAROUSEL SEATS

There's one animal too few. Get a seat each time the music stops, and be the
last rider left.

THE RINGS  On each beat, outer animals go 2 places right and inner ones go 3,
           past you (@) and the other riders. Place 12 leads round to place 1.
YOUR MOVE  You must move on every beat. Type a word or its first letter:
             left, right  step one place along your ring
             cross        go to the other ring, by the gap at 3, 6, 9 or 12
             block        stand in that gap. Nobody else can use it, except in
                          the dash, when squeezing past costs 3 extra steps
             in, out      leave the gap, as you must on the next beat
THE MUSIC  It stops once everyone has moved on a secret beat from 3 to 10. Each
           rider is privately told 3 beats that are safe. Use yours to get into
           place for the risky ones.
THE DASH   The shortest dash is settled first, then the next, and so on. Ties
           go to whoever moved first. Each beat, the first mover becomes last.
TELLS      A rider who strays from the seats by choice looks unworried about
           that beat. Rivals will guess that it's safe, so you can bluff them.
THE MENU   "As things stand" leaves out the moves still to come on this beat.
           Type advice to see what a computer rider would do in your place.

=== Round 1: 5 riders, 4 animals ===
The organist whispers to you: "It won't stop on beats 4, 5 and 7."

--- Beat 1 ---
Cleo steps right to outer 2.
Bram steps left to inner 6.
Dev steps right to outer 7.
Ada crosses to outer 3.

         1     2     3     4     5     6     7     8     9     10    11    12
next                     horse  swan
OUTER        Horse  Swan
         .     C     A     .     .     .     D     .     .     .     @     .
rail   =============   ===============   ===============   ===============   ==
         .     .     .     .     .     B     .     .     .     .     .     .
INNER                                                  Camel  Lion
next    lion                                                             camel

Order for moves and ties: Cleo, Bram, Dev, Ada, You
This beat is safe. Possible stops: 3 6 8 9 10
                   fewest steps to a seat
  move   to        beat 1   beat 2   beat 3   as things stand
  left   outer 10    2        2        1      you get the Camel
  right  outer 12    2        0        2      you get the Lion
Your move? (left, right, advice, help, quit)
> right
You step right to outer 12.

--- Beat 2 ---
Bram crosses to outer 6.
Dev steps right to outer 8.
Ada blocks gap 3.

         1     2     3     4     5     6     7     8     9     10    11    12
next                                 horse  swan
OUTER                    Horse  Swan
         .     C     .     .     .     B     .     D     .     .     .     @
rail   =============[A]===============   ===============   ===============   ==
         .     .     .     .     .     .     .     .     .     .     .     .
INNER   Lion                                                             Camel
next               camel  lion

Order for moves and ties: Bram, Dev, Ada, You, Cleo
This beat is safe. Possible stops: 3 6 8 9 10
                   fewest steps to a seat
  move   to        beat 2   beat 3   beat 4   as things stand
  left   outer 11    2        3        0      you get the Camel
  right  outer 1     2        2        2      you get the Camel
  cross  inner 12    0        2        2      you get the Camel
  block  gap 12      1        3        2      you get the Camel
Your move? (left, right, cross, block, advice, help, quit)
> cross
You cross to inner 12, looking unworried about beat 4.
Cleo steps right to outer 3.

--- Beat 3 ---
Dev steps right to outer 9.
Ada steps in to inner 3.

         1     2     3     4     5     6     7     8     9     10    11    12
next                                             horse  swan
OUTER                                Horse  Swan
         .     .     C     .     .     B     .     .     D     .     .     .
rail   =============   ===============   ===============   ===============   ==
         .     .     A     .     .     .     .     .     .     .     .     @
INNER              Camel  Lion
next                                 camel  lion

Order for moves and ties: Dev, Ada, You, Cleo, Bram
This beat is RISKY. Possible stops: 3 6 8 9 10
                   fewest steps to a seat
  move   to        beat 3   beat 4   beat 5   as things stand
  left   inner 11    4        2        0      NO SEAT
  right  inner 1     2        4        1      NO SEAT
  cross  outer 12    4        2        0      NO SEAT
  block  gap 12      4        3        0      NO SEAT
Your move? (left, right, cross, block, advice, help, quit)
> left
You step left to inner 11.
Cleo crosses to inner 3, looking unworried about beat 5.
Bram steps right to outer 7.

--- Beat 4 ---
Ada crosses to outer 3, looking unworried about beat 4.

         1     2     3     4     5     6     7     8     9     10    11    12
next                                                         horse  swan
OUTER                                            Horse  Swan
         .     .     A     .     .     .     B     .     D     .     .     .
rail   =============   ===============   ===============   ===============   ==
         .     .     C     .     .     .     .     .     .     .     @     .
INNER                                Camel  Lion
next                                                   camel  lion

Order for moves and ties: Ada, You, Cleo, Bram, Dev
This beat is safe. Possible stops: 6 8 9 10
                   fewest steps to a seat
  move   to        beat 4   beat 5   beat 6   as things stand
  left   inner 10    2        0        0      you get the Lion
  right  inner 12    4        1        0      NO SEAT
Your move? (left, right, advice, help, quit)
> left
You step left to inner 10.
Cleo notices how calm you look, and changes course.
Cleo crosses to outer 3, looking unworried about beat 4.
Bram steps right to outer 8.
Dev steps right to outer 10.

--- Beat 5 ---

         1     2     3     4     5     6     7     8     9     10    11    12
next    swan                                                             horse
OUTER                                                        Horse  Swan
         .     .     CA    .     .     .     .     B     .     D     .     .
rail   =============   ===============   ===============   ===============   ==
         .     .     .     .     .     .     .     .     .     @     .     .
INNER                                                  Camel  Lion
next    lion                                                             camel

Order for moves and ties: You, Cleo, Bram, Dev, Ada
This beat is safe. Possible stops: 6 8 9 10
                   fewest steps to a seat
  move   to        beat 5   beat 6   beat 7   as things stand
  left   inner 9     0        2        3      you get the Camel
  right  inner 11    1        0        2      you get the Lion
Your move? (left, right, advice, help, quit)
> left
You step left to inner 9, looking unworried about beat 6.
Cleo steps left to outer 2.
Bram steps right to outer 9.
Dev steps right to outer 11.
Ada notices how calm you look, and changes course.
Ada crosses to inner 3.

--- Beat 6 ---
Cleo steps left to outer 1.
Bram steps right to outer 10, looking unworried about beat 8.
Dev steps right to outer 12.
Ada steps right to inner 4.

         1     2     3     4     5     6     7     8     9     10    11    12
next         horse  swan
OUTER   Swan                                                             Horse
         C     .     .     .     .     .     .     .     .     B     .     D
rail   =============   ===============   ===============   ===============   ==
         .     .     .     A     .     .     .     .     @     .     .     .
INNER   Lion                                                             Camel
next               camel  lion

Order for moves and ties: Cleo, Bram, Dev, Ada, You
This beat is RISKY. Possible stops: 6 8 9 10
Looking unworried: Bram about 8
                   fewest steps to a seat
  move   to        beat 6   beat 7   beat 8   as things stand
  left   inner 8     4        3        0      NO SEAT
  right  inner 10    2        4        1      you get the Camel
  cross  outer 9     3        4        1      NO SEAT
  block  gap 9       4        5        1      NO SEAT
Your move? (left, right, cross, block, advice, help, quit)
> block
You block gap 9, looking unworried about beat 7.

--- Beat 7 ---
Bram steps left to outer 9.
Dev steps left to outer 11, looking unworried about beat 8.
Ada steps right to inner 5.

         1     2     3     4     5     6     7     8     9     10    11    12
next                     horse  swan
OUTER        Horse  Swan
         C     .     .     .     .     .     .     .     B     .     D     .
rail   =============   ===============   ===============[@]===============   ==
         .     .     .     .     A     .     .     .     .     .     .     .
INNER              Camel  Lion
next                                 camel  lion

Order for moves and ties: Bram, Dev, Ada, You, Cleo
This beat is safe. Possible stops: 8 9 10
Looking unworried: Bram and Dev about 8
                   fewest steps to a seat
  move   to        beat 7   beat 8   beat 9   as things stand
  in     inner 9     5        1        0      you get the Camel
  out    outer 9     5        2        0      NO SEAT
Your move? (in, out, advice, help, quit)
> in
You step in to inner 9.
Cleo steps right to outer 2.

--- Beat 8 ---
Dev steps right to outer 12.
Ada steps right to inner 6.

         1     2     3     4     5     6     7     8     9     10    11    12
next                                 horse  swan
OUTER                    Horse  Swan
         .     C     .     .     .     .     .     .     B     .     .     D
rail   =============   ===============   ===============   ===============   ==
         .     .     .     .     .     A     .     .     @     .     .     .
INNER                                Camel  Lion
next                                                   camel  lion

Order for moves and ties: Dev, Ada, You, Cleo, Bram
This beat is RISKY. Possible stops: 8 9 10
Looking unworried: Bram and Dev about 8
                   fewest steps to a seat
  move   to        beat 8   beat 9   beat 10  as things stand
  left   inner 8     1        0        0      you get the Lion
  right  inner 10    3        0        0      you get the Lion
  cross  outer 9     3        0        0      you get the Lion
  block  gap 9       3        0        0      you get the Lion
Your move? (left, right, cross, block, advice, help, quit)
> cross
You cross to outer 9.
Cleo steps left to outer 1.
Bram blocks gap 9.

--- Beat 9 ---
Ada crosses to outer 6.

         1     2     3     4     5     6     7     8     9     10    11    12
next                                             horse  swan
OUTER                                Horse  Swan
         C     .     .     .     .     A     .     .     @     .     .     D
rail   =============   ===============   ===============[B]===============   ==
         .     .     .     .     .     .     .     .     .     .     .     .
INNER                                                  Camel  Lion
next    lion                                                             camel

Order for moves and ties: Ada, You, Cleo, Bram, Dev
This beat is RISKY. Possible stops: 9 10
                   fewest steps to a seat
  move   to        beat 9   beat 10  as things stand
  left   outer 8     1        0      you get the Swan
  right  outer 10    2        0      you get the Swan
Your move? (left, right, advice, help, quit)
> right
You step right to outer 10.
Cleo steps left to outer 12.
Bram steps in to inner 9.
Dev crosses to inner 12.

--- Beat 10 ---

         1     2     3     4     5     6     7     8     9     10    11    12
next                                                         horse  swan
OUTER                                            Horse  Swan
         .     .     .     .     .     A     .     .     .     @     .     C
rail   =============   ===============   ===============   ===============   ==
         .     .     .     .     .     .     .     .     B     .     .     D
INNER   Lion                                                             Camel
next               camel  lion

Order for moves and ties: You, Cleo, Bram, Dev, Ada
The music WILL stop on this beat.
                   fewest steps to a seat
  move   to        beat 10  as things stand
  left   outer 9     0      you get the Swan
  right  outer 11    2      NO SEAT
Your move? (left, right, advice, help, quit)
> left
You step left to outer 9.
Cleo crosses to inner 12.
Bram crosses to outer 9.
Dev blocks gap 12.
Ada blocks gap 6.

*** The music stops on beat 10! ***

         1     2     3     4     5     6     7     8     9     10    11    12
next                                                         horse  swan
OUTER                                            Horse  Swan
         .     .     .     .     .     .     .     .     @B    .     .     .
rail   =============   ===============[A]===============   ===============[D]==
         .     .     .     .     .     .     .     .     .     .     .     C
INNER   Lion                                                             Camel
next               camel  lion

Order for moves and ties: You, Cleo, Bram, Dev, Ada
  You hop straight onto the Swan, winning a tie with Bram.
  Cleo hops straight onto the Camel.
  Bram dashes 1 step to the Horse.
  Dev dashes 2 steps to the Lion.
Ada is left without a seat, and out of the game.
  You knew that beats 4, 5 and 7 were safe.
  Cleo knew that beats 5, 8 and 9 were safe.
  Bram knew that beats 4, 7 and 8 were safe.
  Dev knew that beats 4, 8 and 9 were safe.
  Ada knew that beats 4, 5 and 8 were safe.

Press Enter to play round 2, or type quit.
> quit
You step off the carousel.
To ride this one again: --riders 5 --seed 118
