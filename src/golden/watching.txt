$ --riders 4 --seed 39 --people Mia,Tom
MUSICAL CAROUSEL SEATS

There's one animal too few. Get a seat each time the music stops, and be the
last rider left.

THE RINGS  On each beat, outer animals go 2 places right and inner ones go 3,
           past you and the other riders. Place 12 leads round to place 1.
YOUR MOVE  You must move on every beat. Type a word or its first letter:
             left, right  step one place along your ring
             cross        go to the other ring, by the gap at 3, 6, 9 or 12
             block        stand in that gap. Nobody else can use it, except in
                          the dash, when squeezing past costs 3 extra steps
             in, out      leave the gap, as you must on the next beat
THE MUSIC  It stops once everyone has moved on a secret beat from 3 to 10. Each
           rider is privately told 3 beats that are safe. Use yours to get into
           place for the risky ones.
THE DASH   The shortest dash is settled first, then the next, and so on. Ties
           go to whoever moved first. Each beat, the first mover becomes last.
TELLS      A rider who strays from the seats by choice looks unworried about
           that beat. Rivals will guess that it's safe, so you can bluff them.
THE MENU   "As things stand" leaves out the moves still to come on this beat.
           Type advice to see what a computer rider would do in your place.
SHARING    The board shows each rider's initial. Look away from other people's
           hints. On your turn, type peek to see your own again.

=== Round 1: 4 riders, 3 animals ===
Everyone but Mia, look away. Mia, type show.
> show
The organist whispers to you: "It won't stop on beats 4, 9 and 10."
Press Enter to hide this.
>
[100 empty lines]
Everyone but Tom, look away. Tom, type show.
> show
The organist whispers to you: "It won't stop on beats 8, 9 and 10."
Press Enter to hide this.
>
[100 empty lines]

--- Beat 1 ---
Ada steps left to inner 7.
Bram crosses to inner 3.

         1     2     3     4     5     6     7     8     9     10    11    12
next         horse
OUTER                                                                    Horse
         .     .     .     M     .     .     .     .     .     .     .     .
rail   =============   ===============   ===============   ===============   ==
         .     .     B     .     .     T     A     .     .     .     .     .
INNER                                Camel                          Lion
next          lion                                     camel

Order for moves and ties: Ada, Bram, Tom, Mia
                   fewest steps to a seat
  move   to        beat 1   beat 2   beat 3   as things stand
  left   inner 5     1        2        0      you get the Lion
  right  inner 7     1        1        0      you get the Lion
  cross  outer 6     1        3        0      you get the Lion
  block  gap 6       1        3        0      you get the Lion
Tom, your move? (left, right, cross, block, peek, advice, help, quit)
> cross
Tom crosses to outer 6.

         1     2     3     4     5     6     7     8     9     10    11    12
next         horse
OUTER                                                                    Horse
         .     .     .     M     .     T     .     .     .     .     .     .
rail   =============   ===============   ===============   ===============   ==
         .     .     B     .     .     .     A     .     .     .     .     .
INNER                                Camel                          Lion
next          lion                                     camel

Order for moves and ties: Ada, Bram, Tom, Mia
                   fewest steps to a seat
  move   to        beat 1   beat 2   beat 3   as things stand
  left   outer 3     3        0        1      you get the Horse
  right  outer 5     2        2        1      NO SEAT
Mia, your move? (left, right, peek, advice, help, quit)
> right
Mia steps right to outer 5.

--- Beat 2 ---
Bram steps right to inner 4.

         1     2     3     4     5     6     7     8     9     10    11    12
next                     horse
OUTER        Horse
         .     .     .     .     M     T     .     .     .     .     .     .
rail   =============   ===============   ===============   ===============   ==
         .     .     .     B     .     .     A     .     .     .     .     .
INNER         Lion                                     Camel
next                            lion                                     camel

Order for moves and ties: Bram, Tom, Mia, Ada
                   fewest steps to a seat
  move   to        beat 2   beat 3   beat 4   as things stand
  left   outer 5     3        0        1      you get the Horse
  right  outer 7     3        2        1      NO SEAT
  cross  inner 6     3        0        0      NO SEAT
  block  gap 6       4        1        0      NO SEAT
Tom, your move? (left, right, cross, block, peek, advice, help, quit)
> block
Tom blocks gap 6.

         1     2     3     4     5     6     7     8     9     10    11    12
next                     horse
OUTER        Horse
         .     .     .     .     M     .     .     .     .     .     .     .
rail   =============   ===============[T]===============   ===============   ==
         .     .     .     B     .     .     A     .     .     .     .     .
INNER         Lion                                     Camel
next                            lion                                     camel

Order for moves and ties: Bram, Tom, Mia, Ada
                   fewest steps to a seat
  move   to        beat 2   beat 3   beat 4   as things stand
  left   outer 4     2        1        0      you get the Horse
  right  outer 6     4        1        0      you get the Horse
Mia, your move? (left, right, peek, advice, help, quit)
> left
Mia steps left to outer 4.
Ada steps left to inner 6.

--- Beat 3 ---

         1     2     3     4     5     6     7     8     9     10    11    12
next                                 horse
OUTER                    Horse
         .     .     .     M     .     .     .     .     .     .     .     .
rail   =============   ===============[T]===============   ===============   ==
         .     .     .     B     .     A     .     .     .     .     .     .
INNER                           Lion                                     Camel
next               camel                          lion

Order for moves and ties: Tom, Mia, Ada, Bram
                   fewest steps to a seat
  move   to        beat 3   beat 4   beat 5   as things stand
  in     inner 6     1        0        0      you get the Lion
  out    outer 6     2        1        0      NO SEAT
Tom, your move? (in, out, peek, advice, help, quit)
> in
Tom steps in to inner 6.

         1     2     3     4     5     6     7     8     9     10    11    12
next                                 horse
OUTER                    Horse
         .     .     .     M     .     .     .     .     .     .     .     .
rail   =============   ===============   ===============   ===============   ==
         .     .     .     B     .     TA    .     .     .     .     .     .
INNER                           Lion                                     Camel
next               camel                          lion

Order for moves and ties: Tom, Mia, Ada, Bram
                   fewest steps to a seat
  move   to        beat 3   beat 4   beat 5   as things stand
  left   outer 3     1        0        2      you get the Horse
  right  outer 5     1        0        0      you get the Horse
Mia, your move? (left, right, peek, advice, help, quit)
> right
Mia steps right to outer 5.
Ada steps left to inner 5.
Bram steps right to inner 5.

*** The music stops on beat 3! ***

         1     2     3     4     5     6     7     8     9     10    11    12
next                                 horse
OUTER                    Horse
         .     .     .     .     M     .     .     .     .     .     .     .
rail   =============   ===============   ===============   ===============   ==
         .     .     .     .     AB    T     .     .     .     .     .     .
INNER                           Lion                                     Camel
next               camel                          lion

Order for moves and ties: Tom, Mia, Ada, Bram
  Ada hops straight onto the Lion, winning a tie with Bram.
  Mia dashes 1 step to the Horse.
  Bram dashes 5 steps to the Camel.
Tom is left without a seat, and out of the game.
  Tom knew that beats 8, 9 and 10 were safe.
  Mia knew that beats 4, 9 and 10 were safe.
  Ada knew that beats 5, 7 and 10 were safe.
  Bram knew that beats 4, 7 and 10 were safe.

Press Enter to play round 2, or type quit.
>

=== Round 2: 3 riders, 2 animals ===
The organist whispers to you: "It won't stop on beats 6, 9 and 10."

--- Beat 1 ---
Ada steps right to outer 3.

         1     2     3     4     5     6     7     8     9     10    11    12
next                                             camel
OUTER                                Camel
         .     .     A     .     .     .     .     .     .     .     B     .
rail   =============   ===============   ===============   ===============   ==
         .     .     .     .     .     .     .     .     .     M     .     .
INNER                                                        Horse
next   horse

Order for moves and ties: Ada, Mia, Bram
This beat is safe. Possible stops: 3 4 5 7 8
                   fewest steps to a seat
  move   to        beat 1   beat 2   beat 3   as things stand
  left   inner 9     1        1        0      you get the Horse
  right  inner 11    1        1        2      you get the Horse
Mia, your move? (left, right, advice, help, quit)
> left
Mia steps left to inner 9.
Bram steps left to outer 10.

--- Beat 2 ---

         1     2     3     4     5     6     7     8     9     10    11    12
next                                                         camel
OUTER                                            Camel
         .     .     A     .     .     .     .     .     .     B     .     .
rail   =============   ===============   ===============   ===============   ==
         .     .     .     .     .     .     .     .     M     .     .     .
INNER  Horse
next                     horse

Order for moves and ties: Mia, Bram, Ada
This beat is safe. Possible stops: 3 4 5 7 8
                   fewest steps to a seat
  move   to        beat 2   beat 3   beat 4   as things stand
  left   inner 8     3        2        1      NO SEAT
  right  inner 10    3        2        1      you get the Horse
  cross  outer 9     1        0        1      you get the Camel
  block  gap 9       2        1        1      you get the Camel
Mia, your move? (left, right, cross, block, advice, help, quit)
> cross
Mia crosses to outer 9.
Bram steps right to outer 11.
Ada crosses to inner 3, looking unworried about beat 4.

--- Beat 3 ---
Bram steps left to outer 10.
Ada blocks gap 3.

         1     2     3     4     5     6     7     8     9     10    11    12
next                                                                     camel
OUTER                                                        Camel
         .     .     .     .     .     .     .     .     M     B     .     .
rail   =============[A]===============   ===============   ===============   ==
         .     .     .     .     .     .     .     .     .     .     .     .
INNER                    Horse
next                                       horse

Order for moves and ties: Bram, Ada, Mia
This beat is RISKY. Possible stops: 3 4 5 7 8
Looking unworried: Ada about 4
                   fewest steps to a seat
  move   to        beat 3   beat 4   beat 5   as things stand
  left   outer 8     2        3        1      NO SEAT
  right  outer 10    0        1        1      NO SEAT
  cross  inner 9     2        1        1      NO SEAT
  block  gap 9       2        2        0      NO SEAT
Mia, your move? (left, right, cross, block, advice, help, quit)
> cross
Mia crosses to inner 9.

*** The music stops on beat 3! ***

         1     2     3     4     5     6     7     8     9     10    11    12
next                                                                     camel
OUTER                                                        Camel
         .     .     .     .     .     .     .     .     .     B     .     .
rail   =============[A]===============   ===============   ===============   ==
         .     .     .     .     .     .     .     .     M     .     .     .
INNER                    Horse
next                                       horse

Order for moves and ties: Bram, Ada, Mia
  Bram hops straight onto the Camel.
  Ada dashes 2 steps to the Horse.
Mia is left without a seat, and out of the game.
  Bram knew that beats 4, 5 and 8 were safe.
  Ada knew that beats 4, 8 and 9 were safe.
  Mia knew that beats 6, 9 and 10 were safe.

Press Enter to watch round 3, or type quit.
>

=== Round 3: 2 riders, 1 animal ===

--- Beat 1 ---
Bram blocks gap 3.
Ada crosses to inner 6.

--- Beat 2 ---
Ada steps left to inner 5.
Bram steps in to inner 3.

--- Beat 3 ---
Bram steps right to inner 4.
Ada steps left to inner 4, looking unworried about beat 5.

--- Beat 4 ---
Ada steps right to inner 5, looking unworried about beat 6.
Bram steps left to inner 3, looking unworried about beat 5.

*** The music stops on beat 4! ***

         1     2     3     4     5     6     7     8     9     10    11    12
next
OUTER
         .     .     .     .     .     .     .     .     .     .     .     .
rail   =============   ===============   ===============   ===============   ==
         .     .     B     .     A     .     .     .     .     .     .     .
INNER                          Camel
next                                             camel

Order for moves and ties: Ada, Bram
  Ada hops straight onto the Camel.
Bram is left without a seat, and out of the game.
  Ada knew that beats 6, 8 and 9 were safe.
  Bram knew that beats 5, 6 and 9 were safe.

Ada wins, as the last rider left!
To ride this one again: --riders 4 --seed 39 --people Mia,Tom
