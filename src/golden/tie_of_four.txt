$ --riders 4 --seed 250
MUSICAL CAROUSEL SEATS

There's one animal too few. Get a seat each time the music stops, and be the
last rider left.

THE RINGS  On each beat, outer animals go 2 places right and inner ones go 3,
           past you (@) and the other riders. Place 12 leads round to place 1.
YOUR MOVE  You must move on every beat. Type a word or its first letter:
             left, right  step one place along your ring
             cross        go to the other ring, by the gap at 3, 6, 9 or 12
             block        stand in that gap. Nobody else can use it, except in
                          the dash, when squeezing past costs 3 extra steps
             in, out      leave the gap, as you must on the next beat
THE MUSIC  It stops once everyone has moved on a secret beat from 3 to 10. Each
           rider is privately told 3 beats that are safe. Use yours to get into
           place for the risky ones.
THE DASH   The shortest dash is settled first, then the next, and so on. Ties
           go to whoever moved first. Each beat, the first mover becomes last.
TELLS      A rider who strays from the seats by choice looks unworried about
           that beat. Rivals will guess that it's safe, so you can bluff them.
THE MENU   "As things stand" leaves out the moves still to come on this beat.
           Type advice to see what a computer rider would do in your place.

=== Round 1: 4 riders, 3 animals ===
The organist whispers to you: "It won't stop on beats 7, 8 and 9."

--- Beat 1 ---
Bram crosses to outer 6.
Cleo steps right to outer 2.

         1     2     3     4     5     6     7     8     9     10    11    12
next                                                          lion       camel
OUTER                                             Lion       Camel
         .     C     .     .     .     B     .     .     .     .     A     .
rail   =============   ===============   ===============   ===============   ==
         .     .     .     .     .     .     .     @     .     .     .     .
INNER                          Horse
next                                             horse

Order for moves and ties: Bram, Cleo, You, Ada
This beat is safe. Possible stops: 3 4 5 6 10
                   fewest steps to a seat
  move   to        beat 1   beat 2   beat 3   as things stand
  left   inner 7     2        0        2      you get the Lion
  right  inner 9     2        0        0      you get the Lion
Your move? (left, right, advice, help, quit)
> right
You step right to inner 9.
Ada steps left to outer 10.

--- Beat 2 ---
Cleo steps right to outer 3.

         1     2     3     4     5     6     7     8     9     10    11    12
next         camel                                                        lion
OUTER                                                         Lion       Camel
         .     .     C     .     .     B     .     .     .     A     .     .
rail   =============   ===============   ===============   ===============   ==
         .     .     .     .     .     .     .     .     @     .     .     .
INNER                                            Horse
next                                                               horse

Order for moves and ties: Cleo, You, Ada, Bram
This beat is safe. Possible stops: 3 4 5 6 10
                   fewest steps to a seat
  move   to        beat 2   beat 3   beat 4   as things stand
  left   inner 8     0        2        3      you get the Horse
  right  inner 10    2        0        2      you get the Horse
  cross  outer 9     1        2        3      you get the Horse
  block  gap 9       2        2        4      you get the Horse
Your move? (left, right, cross, block, advice, help, quit)
> left
You step left to inner 8, looking unworried about beat 3.
Ada steps left to outer 9, looking unworried about beats 3 and 4.
Bram steps left to outer 5.

--- Beat 3 ---

         1     2     3     4     5     6     7     8     9     10    11    12
next          lion       camel
OUTER        Camel                                                        Lion
         .     .     C     .     B     .     .     .     A     .     .     .
rail   =============   ===============   ===============   ===============   ==
         .     .     .     .     .     .     .     @     .     .     .     .
INNER                                                              Horse
next         horse

Order for moves and ties: You, Ada, Bram, Cleo
This beat is RISKY. Possible stops: 3 4 5 6 10
Looking unworried: Ada about 3; Ada about 4
                   fewest steps to a seat
  move   to        beat 3   beat 4   beat 5   as things stand
  left   inner 7     4        3        0      NO SEAT
  right  inner 9     2        4        2      you get the Horse
Your move? (left, right, advice, help, quit)
> left
You step left to inner 7.
Ada crosses to inner 9, looking unworried about beat 5.
Bram steps left to outer 4.
Cleo steps right to outer 4.

--- Beat 4 ---
Ada crosses to outer 9.
Bram steps right to outer 5.
Cleo steps right to outer 5.

         1     2     3     4     5     6     7     8     9     10    11    12
next                      lion       camel
OUTER         Lion       Camel
         .     .     .     .     BC    .     .     .     A     .     .     .
rail   =============   ===============   ===============   ===============   ==
         .     .     .     .     .     .     @     .     .     .     .     .
INNER        Horse
next                           horse

Order for moves and ties: Ada, Bram, Cleo, You
This beat is RISKY. Possible stops: 4 5 6 10
Looking unworried: Ada about 4; Ada about 5
                   fewest steps to a seat
  move   to        beat 4   beat 5   beat 6   as things stand
  left   inner 6     3        0        0      you get the Horse
  right  inner 8     5        2        0      NO SEAT
Your move? (left, right, advice, help, quit)
> right
You step right to inner 8, looking unworried about beats 4 and 5.

--- Beat 5 ---
Bram steps right to outer 6.
Cleo steps right to outer 6.

         1     2     3     4     5     6     7     8     9     10    11    12
next                                  lion       camel
OUTER                     Lion       Camel
         .     .     .     .     .     BC    .     .     A     .     .     .
rail   =============   ===============   ===============   ===============   ==
         .     .     .     .     .     .     .     @     .     .     .     .
INNER                          Horse
next                                             horse

Order for moves and ties: Bram, Cleo, You, Ada
This beat is RISKY. Possible stops: 5 6 10
Looking unworried: Ada about 5
                   fewest steps to a seat
  move   to        beat 5   beat 6   beat 7   as things stand
  left   inner 7     2        0        2      you get the Lion
  right  inner 9     4        0        0      NO SEAT
Your move? (left, right, advice, help, quit)
> right
You step right to inner 9.
Ada steps left to outer 8.

--- Beat 6 ---
Cleo steps right to outer 7.

         1     2     3     4     5     6     7     8     9     10    11    12
next                                              lion       camel
OUTER                                 Lion       Camel
         .     .     .     .     .     B     C     A     .     .     .     .
rail   =============   ===============   ===============   ===============   ==
         .     .     .     .     .     .     .     .     @     .     .     .
INNER                                            Horse
next                                                               horse

Order for moves and ties: Cleo, You, Ada, Bram
This beat is RISKY. Possible stops: 6 10
                   fewest steps to a seat
  move   to        beat 6   beat 7   beat 8   as things stand
  left   inner 8     0        2        1      you get the Horse
  right  inner 10    2        0        1      you get the Horse
  cross  outer 9     1        0        1      you get the Horse
  block  gap 9       2        1        0      you get the Horse
Your move? (left, right, cross, block, advice, help, quit)
> cross
You cross to outer 9.
Ada steps left to outer 7.
Bram steps right to outer 7.

*** The music stops on beat 6! ***

         1     2     3     4     5     6     7     8     9     10    11    12
next                                              lion       camel
OUTER                                 Lion       Camel
         .     .     .     .     .     .    CAB    .     @     .     .     .
rail   =============   ===============   ===============   ===============   ==
         .     .     .     .     .     .     .     .     .     .     .     .
INNER                                            Horse
next                                                               horse

Order for moves and ties: Cleo, You, Ada, Bram
  Cleo dashes 1 step to the Camel, winning a tie with you, Ada and Bram.
  Ada dashes 1 step to the Lion, winning a tie with Bram.
  You dash 2 steps to the Horse.
Bram is left without a seat, and out of the game.
  Cleo knew that beats 3, 9 and 10 were safe.
  You knew that beats 7, 8 and 9 were safe.
  Ada knew that beats 3, 4 and 8 were safe.
  Bram knew that beats 8, 9 and 10 were safe.

Press Enter to play round 2, or type quit.
> quit
You step off the carousel.
To ride this one again: --riders 4 --seed 250
