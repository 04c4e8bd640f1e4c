$ --riders 5 --seed 1
MUSICAL CAROUSEL SEATS

There's one animal too few. Get a seat each time the music stops, and be the
last rider left.

THE RINGS  On each beat, outer animals go 2 places right and inner ones go 3,
           past you (@) and the other riders. Place 12 leads round to place 1.
YOUR MOVE  You must move on every beat. Type a word or its first letter:
             left, right  step one place along your ring
             cross        go to the other ring, by the gap at 3, 6, 9 or 12
             block        stand in that gap. Nobody else can use it, except in
                          the dash, when squeezing past costs 3 extra steps
             in, out      leave the gap, as you must on the next beat
THE MUSIC  It stops once everyone has moved on a secret beat from 3 to 10. Each
           rider is privately told 3 beats that are safe. Use yours to get into
           place for the risky ones.
THE DASH   The shortest dash is settled first, then the next, and so on. Ties
           go to whoever moved first. Each beat, the first mover becomes last.
TELLS      A rider who strays from the seats by choice looks unworried about
           that beat. Rivals will guess that it's safe, so you can bluff them.
THE MENU   "As things stand" leaves out the moves still to come on this beat.
           Type advice to see what a computer rider would do in your place.

=== Round 1: 5 riders, 4 animals ===
The organist whispers to you: "It won't stop on beats 3, 6 and 7."

--- Beat 1 ---
Dev crosses to outer 9.

         1     2     3     4     5     6     7     8     9     10    11    12
next               horse                                                  swan
OUTER  Horse                                                  Swan
         .     .     @     .     .     .     B     .     D     .     .     .
rail   =============   ===============   ===============   ===============   ==
         .     A     .     .     .     .     .     .     .     .     C     .
INNER         Lion                                                       Camel
next               camel        lion

Order for moves and ties: Dev, You, Ada, Bram, Cleo
This beat is safe. Possible stops: 4 5 8 9 10
                   fewest steps to a seat
  move   to        beat 1   beat 2   beat 3   as things stand
  left   outer 2     1        0        0      you get the Horse
  right  outer 4     3        0        0      you get the Horse
  cross  inner 3     1        0        0      you get the Horse
  block  gap 3       2        0        0      you get the Horse
Your move? (left, right, cross, block, advice, help, quit)
> left
You step left to outer 2.
Ada steps right to inner 3.
Bram steps right to outer 8.
Cleo steps left to inner 10.

--- Beat 2 ---

         1     2     3     4     5     6     7     8     9     10    11    12
next          swan             horse
OUTER              Horse                                                  Swan
         .     @     .     .     .     .     .     B     D     .     .     .
rail   =============   ===============   ===============   ===============   ==
         .     .     A     .     .     .     .     .     .     C     .     .
INNER              Camel        Lion
next                                 camel        lion

Order for moves and ties: You, Ada, Bram, Cleo, Dev
This beat is safe. Possible stops: 4 5 8 9 10
                   fewest steps to a seat
  move   to        beat 2   beat 3   beat 4   as things stand
  left   outer 1     1        0        1      you get the Swan
  right  outer 3     0        0        1      you get the Horse
Your move? (left, right, advice, help, quit)
> left
You step left to outer 1.
Ada crosses to outer 3.
Bram steps right to outer 9.
Cleo steps left to inner 9.
Dev crosses to inner 9.

--- Beat 3 ---
Ada steps right to outer 4.
Bram blocks gap 9, looking unworried about beat 3.
Cleo steps left to inner 8.
Dev steps right to inner 10, looking unworried about beat 3.

         1     2     3     4     5     6     7     8     9     10    11    12
next                      swan             horse
OUTER         Swan             Horse
         @     .     .     A     .     .     .     .     .     .     .     .
rail   =============   ===============   ===============[B]===============   ==
         .     .     .     .     .     .     .     C     .     D     .     .
INNER                                Camel        Lion
next                                                   camel        lion

Order for moves and ties: Ada, Bram, Cleo, Dev, You
This beat is safe. Possible stops: 4 5 8 9 10
                   fewest steps to a seat
  move   to        beat 3   beat 4   beat 5   as things stand
  left   outer 12    2        1        0      you get the Swan
  right  outer 2     0        1        1      you get the Swan
Your move? (left, right, advice, help, quit)
> left
You step left to outer 12.

--- Beat 4 ---
Bram steps in to inner 9.
Cleo steps left to inner 7.
Dev steps right to inner 11.

         1     2     3     4     5     6     7     8     9     10    11    12
next                                  swan             horse
OUTER                     Swan             Horse
         .     .     .     A     .     .     .     .     .     .     .     @
rail   =============   ===============   ===============   ===============   ==
         .     .     .     .     .     .     C     .     B     .     D     .
INNER                                                  Camel        Lion
next          lion                                                       camel

Order for moves and ties: Bram, Cleo, Dev, You, Ada
This beat is RISKY. Possible stops: 4 5 8 9 10
                   fewest steps to a seat
  move   to        beat 4   beat 5   beat 6   as things stand
  left   outer 11    3        1        0      NO SEAT
  right  outer 1     3        1        0      NO SEAT
  cross  inner 12    1        1        0      NO SEAT
  block  gap 12      2        0        0      NO SEAT
Your move? (left, right, cross, block, advice, help, quit)
> left
You step left to outer 11.
Ada steps right to outer 5.

--- Beat 5 ---
Cleo steps left to inner 6.
Dev steps right to inner 12.

         1     2     3     4     5     6     7     8     9     10    11    12
next                                              swan             horse
OUTER                                 Swan             Horse
         .     .     .     .     A     .     .     .     .     .     @     .
rail   =============   ===============   ===============   ===============   ==
         .     .     .     .     .     C     .     .     B     .     .     D
INNER         Lion                                                       Camel
next               camel        lion

Order for moves and ties: Cleo, Dev, You, Ada, Bram
This beat is RISKY. Possible stops: 5 8 9 10
                   fewest steps to a seat
  move   to        beat 5   beat 6   beat 7   as things stand
  left   outer 10    1        0        0      you get the Horse
  right  outer 12    1        0        0      you get the Lion
Your move? (left, right, advice, help, quit)
> left
You step left to outer 10.
Ada steps left to outer 4.
Bram crosses to outer 9.

--- Beat 6 ---
Dev crosses to outer 12.

         1     2     3     4     5     6     7     8     9     10    11    12
next   horse                                                  swan
OUTER                                             Swan             Horse
         .     .     .     A     .     .     .     .     B     @     .     D
rail   =============   ===============   ===============   ===============   ==
         .     .     .     .     .     C     .     .     .     .     .     .
INNER              Camel        Lion
next                                 camel        lion

Order for moves and ties: Dev, You, Ada, Bram, Cleo
This beat is safe. Possible stops: 8 9 10
                   fewest steps to a seat
  move   to        beat 6   beat 7   beat 8   as things stand
  left   outer 9     1        0        0      you get the Swan
  right  outer 11    0        0        1      you get the Horse
Your move? (left, right, advice, help, quit)
> left
You step left to outer 9.
Ada steps left to outer 3.
Bram crosses to inner 9, looking unworried about beat 6.
Cleo steps left to inner 5.

--- Beat 7 ---

         1     2     3     4     5     6     7     8     9     10    11    12
next               horse                                                  swan
OUTER  Horse                                                  Swan
         .     .     A     .     .     .     .     .     @     .     .     D
rail   =============   ===============   ===============   ===============   ==
         .     .     .     .     C     .     .     .     B     .     .     .
INNER                                Camel        Lion
next                                                   camel        lion

Order for moves and ties: You, Ada, Bram, Cleo, Dev
This beat is safe. Possible stops: 8 9 10
                   fewest steps to a seat
  move   to        beat 7   beat 8   beat 9   as things stand
  left   outer 8     2        1        1      you get the Swan
  right  outer 10    0        1        1      you get the Swan
  cross  inner 9     1        1        1      you get the Lion
  block  gap 9       2        0        2      you get the Swan
Your move? (left, right, cross, block, advice, help, quit)
> left
You step left to outer 8.
Ada crosses to inner 3, looking unworried about beat 7.
Bram steps right to inner 10.
Cleo steps right to inner 6.
Dev steps right to outer 1.

--- Beat 8 ---
Ada crosses to outer 3.
Bram steps left to inner 9, looking unworried about beat 9.
Cleo steps left to inner 5, looking unworried about beats 8 and 9.
Dev steps right to outer 2.

         1     2     3     4     5     6     7     8     9     10    11    12
next          swan             horse
OUTER              Horse                                                  Swan
         .     D     A     .     .     .     .     @     .     .     .     .
rail   =============   ===============   ===============   ===============   ==
         .     .     .     .     C     .     .     .     B     .     .     .
INNER                                                  Camel        Lion
next          lion                                                       camel

Order for moves and ties: Ada, Bram, Cleo, Dev, You
This beat is RISKY. Possible stops: 8 9 10
Looking unworried: Cleo about 8; Bram and Cleo about 9
                   fewest steps to a seat
  move   to        beat 8   beat 9   beat 10  as things stand
  left   outer 7     3        1        0      you get the Lion
  right  outer 9     1        3        0      you get the Lion
Your move? (left, right, advice, help, quit)
> left
You step left to outer 7.

--- Beat 9 ---
Bram crosses to outer 9.
Cleo steps left to inner 4.
Dev steps right to outer 3.

         1     2     3     4     5     6     7     8     9     10    11    12
next                      swan             horse
OUTER         Swan             Horse
         .     .     DA    .     .     .     @     .     B     .     .     .
rail   =============   ===============   ===============   ===============   ==
         .     .     .     C     .     .     .     .     .     .     .     .
INNER         Lion                                                       Camel
next               camel        lion

Order for moves and ties: Bram, Cleo, Dev, You, Ada
This beat is RISKY. Possible stops: 9 10
Looking unworried: Bram and Cleo about 9
                   fewest steps to a seat
  move   to        beat 9   beat 10  as things stand
  left   outer 6     1        0      you get the Horse
  right  outer 8     3        0      NO SEAT
Your move? (left, right, advice, help, quit)
> left
You step left to outer 6.
Ada blocks gap 3, looking unworried about beat 9.

--- Beat 10 ---
Cleo steps left to inner 3.
Dev steps right to outer 4.

         1     2     3     4     5     6     7     8     9     10    11    12
next                                  swan             horse
OUTER                     Swan             Horse
         .     .     .     D     .     @     .     .     B     .     .     .
rail   =============[A]===============   ===============   ===============   ==
         .     .     C     .     .     .     .     .     .     .     .     .
INNER              Camel        Lion
next                                 camel        lion

Order for moves and ties: Cleo, Dev, You, Ada, Bram
The music WILL stop on this beat.
                   fewest steps to a seat
  move   to        beat 10  as things stand
  left   outer 5     1      you get the Horse
  right  outer 7     0      you get the Horse
  cross  inner 6     1      you get the Lion
  block  gap 6       2      you get the Horse
Your move? (left, right, cross, block, advice, help, quit)
> left
You step left to outer 5.
Ada steps in to inner 3.
Bram steps left to outer 8.

*** The music stops on beat 10! ***

         1     2     3     4     5     6     7     8     9     10    11    12
next                                  swan             horse
OUTER                     Swan             Horse
         .     .     .     D     @     .     .     B     .     .     .     .
rail   =============   ===============   ===============   ===============   ==
         .     .     CA    .     .     .     .     .     .     .     .     .
INNER              Camel        Lion
next                                 camel        lion

Order for moves and ties: Cleo, Dev, You, Ada, Bram
  Cleo hops straight onto the Camel, winning a tie with Ada.
  Dev hops straight onto the Swan.
  Bram dashes 1 step to the Horse.
  Ada dashes 2 steps to the Lion.
You are left without a seat, and out of the game.
  Cleo knew that beats 5, 8 and 9 were safe.
  Dev knew that beats 3, 5 and 6 were safe.
  You knew that beats 3, 6 and 7 were safe.
  Ada knew that beats 3, 6 and 7 were safe.
  Bram knew that beats 4, 6 and 9 were safe.

Press Enter to watch round 2, or type quit.
> quit
You step off the carousel.
To ride this one again: --riders 5 --seed 1
