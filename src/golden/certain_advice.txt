$ --riders 5 --seed 418
MUSICAL CAROUSEL SEATS

There's one animal too few. Get a seat each time the music stops, and be the
last rider left.

THE RINGS  On each beat, outer animals go 2 places right and inner ones go 3,
           past you (@) and the other riders. Place 12 leads round to place 1.
YOUR MOVE  You must move on every beat. Type a word or its first letter:
             left, right  step one place along your ring
             cross        go to the other ring, by the gap at 3, 6, 9 or 12
             block        stand in that gap. Nobody else can use it, except in
                          the dash, when squeezing past costs 3 extra steps
             in, out      leave the gap, as you must on the next beat
THE MUSIC  It stops once everyone has moved on a secret beat from 3 to 10. Each
           rider is privately told 3 beats that are safe. Use yours to get into
           place for the risky ones.
THE DASH   The shortest dash is settled first, then the next, and so on. Ties
           go to whoever moved first. Each beat, the first mover becomes last.
TELLS      A rider who strays from the seats by choice looks unworried about
           that beat. Rivals will guess that it's safe, so you can bluff them.
THE MENU   "As things stand" leaves out the moves still to come on this beat.
           Type advice to see what a computer rider would do in your place.

=== Round 1: 5 riders, 4 animals ===
The organist whispers to you: "It won't stop on beats 5, 9 and 10."

--- Beat 1 ---
Bram blocks gap 3.
Cleo steps left to inner 12.
Ada steps left to outer 6.

         1     2     3     4     5     6     7     8     9     10    11    12
next                           horse  swan
OUTER              Horse  Swan
         .     .     .     .     D     A     .     .     .     .     .     .
rail   =============[B]===============   ===============   ===============   ==
         .     .     .     .     .     .     .     @     .     .     .     C
INNER                                      Camel              Lion
next    lion                                                 camel

Order for moves and ties: Bram, Cleo, Ada, You, Dev
This beat is safe. Possible stops: 3 4 6 7 8
                   fewest steps to a seat
  move   to        beat 1   beat 2   beat 3   as things stand
  left   inner 7     0        1        1      you get the Camel
  right  inner 9     1        0        0      you get the Lion
Your move? (left, right, advice, help, quit)
> left
You step left to inner 7.
Dev steps right to outer 6.

--- Beat 2 ---
Cleo crosses to outer 12.
Ada crosses to inner 6.

         1     2     3     4     5     6     7     8     9     10    11    12
next                                       horse  swan
OUTER                          Horse  Swan
         .     .     .     .     .     D     .     .     .     .     .     C
rail   =============[B]===============   ===============   ===============   ==
         .     .     .     .     .     A     @     .     .     .     .     .
INNER   Lion                                                 Camel
next   camel              lion

Order for moves and ties: Cleo, Ada, You, Dev, Bram
This beat is safe. Possible stops: 3 4 6 7 8
                   fewest steps to a seat
  move   to        beat 2   beat 3   beat 4   as things stand
  left   inner 6     1        1        0      you get the Camel
  right  inner 8     2        2        0      you get the Camel
Your move? (left, right, advice, help, quit)
> left
You step left to inner 6.
Dev steps right to outer 7.
Bram steps in to inner 3.

--- Beat 3 ---
Ada steps left to inner 5.

         1     2     3     4     5     6     7     8     9     10    11    12
next                                                   horse  swan
OUTER                                      Horse  Swan
         .     .     .     .     .     .     D     .     .     .     .     C
rail   =============   ===============   ===============   ===============   ==
         .     .     B     .     A     @     .     .     .     .     .     .
INNER  Camel              Lion
next                     camel              lion

Order for moves and ties: Ada, You, Dev, Bram, Cleo
This beat is RISKY. Possible stops: 3 4 6 7 8
                   fewest steps to a seat
  move   to        beat 3   beat 4   beat 5   as things stand
  left   inner 5     1        0        0      you get the Swan
  right  inner 7     3        1        0      you get the Swan
  cross  outer 6     1        1        0      you get the Swan
  block  gap 6       2        1        0      you get the Swan
Your move? (left, right, cross, block, advice, help, quit)
> block
You block gap 6.
Dev steps right to outer 8.
Bram steps left to inner 2.
Cleo steps left to outer 11.

--- Beat 4 ---

         1     2     3     4     5     6     7     8     9     10    11    12
next                                                               horse  swan
OUTER                                                  Horse  Swan
         .     .     .     .     .     .     .     D     .     .     C     .
rail   =============   ===============[@]===============   ===============   ==
         .     B     .     .     A     .     .     .     .     .     .     .
INNER                    Camel              Lion
next                                       camel              lion

Order for moves and ties: You, Dev, Bram, Cleo, Ada
This beat is RISKY. Possible stops: 4 6 7 8
                   fewest steps to a seat
  move   to        beat 4   beat 5   beat 6   as things stand
  in     inner 6     1        0        2      you get the Lion
  out    outer 6     2        1        2      you get the Lion
Your move? (in, out, advice, help, quit)
> out
You step out to outer 6.
Dev steps right to outer 9.
Bram steps right to inner 3, looking unworried about beat 5.
Cleo steps left to outer 10.
Ada steps left to inner 4, looking unworried about beat 5.

--- Beat 5 ---
Dev crosses to inner 9.
Bram blocks gap 3.
Cleo steps left to outer 9, looking unworried about beat 7.
Ada steps left to inner 3.

         1     2     3     4     5     6     7     8     9     10    11    12
next   horse  swan
OUTER                                                              Horse  Swan
         .     .     .     .     .     @     .     .     C     .     .     .
rail   =============[B]===============   ===============   ===============   ==
         .     .     A     .     .     .     .     .     D     .     .     .
INNER                                      Camel              Lion
next    lion                                                 camel

Order for moves and ties: Dev, Bram, Cleo, Ada, You
This beat is safe. Possible stops: 6 7 8
Looking unworried: Cleo about 7
                   fewest steps to a seat
  move   to        beat 5   beat 6   beat 7   as things stand
  left   outer 5     3        2        0      you get the Camel
  right  outer 7     3        3        1      you get the Camel
  cross  inner 6     1        3        0      you get the Camel
  block  gap 6       2        4        1      you get the Camel
Your move? (left, right, cross, block, advice, help, quit)
> left
You step left to outer 5.

--- Beat 6 ---
Bram steps out to outer 3.
Cleo steps right to outer 10, looking unworried about beat 8.
Ada crosses to outer 3.

         1     2     3     4     5     6     7     8     9     10    11    12
next               horse  swan
OUTER  Horse  Swan
         .     .     BA    .     @     .     .     .     .     C     .     .
rail   =============   ===============   ===============   ===============   ==
         .     .     .     .     .     .     .     .     D     .     .     .
INNER   Lion                                                 Camel
next   camel              lion

Order for moves and ties: Bram, Cleo, Ada, You, Dev
This beat is RISKY. Possible stops: 6 7 8
Looking unworried: Cleo about 7; Cleo about 8
                   fewest steps to a seat
  move   to        beat 6   beat 7   beat 8   as things stand
  left   outer 4     2        0        0      NO SEAT
  right  outer 6     4        1        0      NO SEAT
Your move? (left, right, advice, help, quit)
> right
You step right to outer 6.
Dev crosses to outer 9, looking unworried about beat 7.

--- Beat 7 ---
Cleo steps left to outer 9.
Ada crosses to inner 3.

         1     2     3     4     5     6     7     8     9     10    11    12
next                           horse  swan
OUTER              Horse  Swan
         .     .     B     .     .     @     .     .     CD    .     .     .
rail   =============   ===============   ===============   ===============   ==
         .     .     A     .     .     .     .     .     .     .     .     .
INNER  Camel              Lion
next                     camel              lion

Order for moves and ties: Cleo, Ada, You, Dev, Bram
This beat is RISKY. Possible stops: 7 8
Looking unworried: Cleo and Dev about 7; Cleo about 8
                   fewest steps to a seat
  move   to        beat 7   beat 8   beat 9   as things stand
  left   outer 5     1        0        0      you get the Swan
  right  outer 7     3        0        0      you get the Swan
  cross  inner 6     2        0        0      you get the Swan
  block  gap 6       3        0        0      you get the Swan
Your move? (left, right, cross, block, advice, help, quit)
> right
You step right to outer 7.
Dev steps left to outer 8.
Bram steps right to outer 4.

--- Beat 8 ---
Ada steps left to inner 2.

         1     2     3     4     5     6     7     8     9     10    11    12
next                                       horse  swan
OUTER                          Horse  Swan
         .     .     .     B     .     .     @     D     C     .     .     .
rail   =============   ===============   ===============   ===============   ==
         .     A     .     .     .     .     .     .     .     .     .     .
INNER                    Camel              Lion
next                                       camel              lion

Order for moves and ties: Ada, You, Dev, Bram, Cleo
The music WILL stop on this beat.
Looking unworried: Cleo about 8
                   fewest steps to a seat
  move   to        beat 8   beat 9   beat 10  as things stand
  left   outer 6     0        0        1      you get the Swan
  right  outer 8     2        0        0      you get the Swan
Your move? (left, right, advice, help, quit)
> advice
In your place, a computer rider would step left to outer 6.
Your move? (left, right, advice, help, quit)
> left
You step left to outer 6.
Dev steps left to outer 7.
Bram steps right to outer 5.
Cleo crosses to inner 9.

*** The music stops on beat 8! ***

         1     2     3     4     5     6     7     8     9     10    11    12
next                                       horse  swan
OUTER                          Horse  Swan
         .     .     .     .     B     @     D     .     .     .     .     .
rail   =============   ===============   ===============   ===============   ==
         .     A     .     .     .     .     .     .     C     .     .     .
INNER                    Camel              Lion
next                                       camel              lion

Order for moves and ties: Ada, You, Dev, Bram, Cleo
  You hop straight onto the Swan.
  Bram hops straight onto the Horse.
  Ada dashes 2 steps to the Camel.
  Cleo dashes 2 steps to the Lion.
Dev is left without a seat, and out of the game.
  Ada knew that beats 5, 9 and 10 were safe.
  You knew that beats 5, 9 and 10 were safe.
  Dev knew that beats 4, 5 and 7 were safe.
  Bram knew that beats 4, 5 and 10 were safe.
  Cleo knew that beats 3, 5 and 7 were safe.

Press Enter to play round 2, or type quit.
> quit
You step off the carousel.
To ride this one again: --riders 5 --seed 418
