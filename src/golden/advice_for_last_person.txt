$ --riders 3 --seed 76 --people Mia,Tom
MUSICAL CAROUSEL SEATS

There's one animal too few. Get a seat each time the music stops, and be the
last rider left.

THE RINGS  On each beat, outer animals go 2 places right and inner ones go 3,
           past you and the other riders. Place 12 leads round to place 1.
YOUR MOVE  You must move on every beat. Type a word or its first letter:
             left, right  step one place along your ring
             cross        go to the other ring, by the gap at 3, 6, 9 or 12
             block        stand in that gap. Nobody else can use it, except in
                          the dash, when squeezing past costs 3 extra steps
             in, out      leave the gap, as you must on the next beat
THE MUSIC  It stops once everyone has moved on a secret beat from 3 to 10. Each
           rider is privately told 3 beats that are safe. Use yours to get into
           place for the risky ones.
THE DASH   The shortest dash is settled first, then the next, and so on. Ties
           go to whoever moved first. Each beat, the first mover becomes last.
TELLS      A rider who strays from the seats by choice looks unworried about
           that beat. Rivals will guess that it's safe, so you can bluff them.
THE MENU   "As things stand" leaves out the moves still to come on this beat.
           Type advice to see what a computer rider would do in your place.
SHARING    The board shows each rider's initial. Look away from other people's
           hints. On your turn, type peek to see your own again.

=== Round 1: 3 riders, 2 animals ===
Everyone but Mia, look away. Mia, type show.
> show
The organist whispers to you: "It won't stop on beats 4, 7 and 9."
Press Enter to hide this.
>
[100 empty lines]
Everyone but Tom, look away. Tom, type show.
> show
The organist whispers to you: "It won't stop on beats 8, 9 and 10."
Press Enter to hide this.
>
[100 empty lines]

--- Beat 1 ---

         1     2     3     4     5     6     7     8     9     10    11    12
next                                 horse
OUTER                    Horse
         .     .     .     .     M     .     T     .     .     .     .     .
rail   =============   ===============   ===============   ===============   ==
         .     .     .     .     .     A     .     .     .     .     .     .
INNER                          Camel
next                                             camel

Order for moves and ties: Mia, Ada, Tom
                   fewest steps to a seat
  move   to        beat 1   beat 2   beat 3   as things stand
  left   outer 4     0        1        2      you get the Horse
  right  outer 6     2        1        0      you get the Horse
Mia, your move? (left, right, peek, advice, help, quit)
> right
Mia steps right to outer 6.
Ada blocks gap 6.

         1     2     3     4     5     6     7     8     9     10    11    12
next                                 horse
OUTER                    Horse
         .     .     .     .     .     M     T     .     .     .     .     .
rail   =============   ===============[A]===============   ===============   ==
         .     .     .     .     .     .     .     .     .     .     .     .
INNER                          Camel
next                                             camel

Order for moves and ties: Mia, Ada, Tom
                   fewest steps to a seat
  move   to        beat 1   beat 2   beat 3   as things stand
  left   outer 6     2        1        0      NO SEAT
  right  outer 8     4        1        0      NO SEAT
Tom, your move? (left, right, peek, advice, help, quit)
> right
Tom steps right to outer 8.

--- Beat 2 ---
Ada steps out to outer 6.

         1     2     3     4     5     6     7     8     9     10    11    12
next                                             horse
OUTER                                Horse
         .     .     .     .     .     AM    .     T     .     .     .     .
rail   =============   ===============   ===============   ===============   ==
         .     .     .     .     .     .     .     .     .     .     .     .
INNER                                            Camel
next                                                               camel

Order for moves and ties: Ada, Tom, Mia
                   fewest steps to a seat
  move   to        beat 2   beat 3   beat 4   as things stand
  left   outer 7     1        0        1      NO SEAT
  right  outer 9     2        0        1      you get the Camel
Tom, your move? (left, right, peek, advice, help, quit)
> right
Tom steps right to outer 9.

         1     2     3     4     5     6     7     8     9     10    11    12
next                                             horse
OUTER                                Horse
         .     .     .     .     .     AM    .     .     T     .     .     .
rail   =============   ===============   ===============   ===============   ==
         .     .     .     .     .     .     .     .     .     .     .     .
INNER                                            Camel
next                                                               camel

Order for moves and ties: Ada, Tom, Mia
                   fewest steps to a seat
  move   to        beat 2   beat 3   beat 4   as things stand
  left   outer 5     1        2        2      NO SEAT
  right  outer 7     1        0        1      NO SEAT
  cross  inner 6     1        2        2      NO SEAT
  block  gap 6       1        2        3      NO SEAT
Mia, your move? (left, right, cross, block, peek, advice, help, quit)
> cross
Mia crosses to inner 6, looking unworried about beat 3.

--- Beat 3 ---

         1     2     3     4     5     6     7     8     9     10    11    12
next                                                         horse
OUTER                                            Horse
         .     .     .     .     .     A     .     .     T     .     .     .
rail   =============   ===============   ===============   ===============   ==
         .     .     .     .     .     M     .     .     .     .     .     .
INNER                                                              Camel
next         camel

Order for moves and ties: Tom, Mia, Ada
Looking unworried: Mia about 3
                   fewest steps to a seat
  move   to        beat 3   beat 4   beat 5   as things stand
  left   outer 8     0        1        2      you get the Horse
  right  outer 10    2        1        0      you get the Horse
  cross  inner 9     2        1        2      you get the Camel
  block  gap 9       2        1        2      you get the Horse
Tom, your move? (left, right, cross, block, peek, advice, help, quit)
> right
Tom steps right to outer 10.

         1     2     3     4     5     6     7     8     9     10    11    12
next                                                         horse
OUTER                                            Horse
         .     .     .     .     .     A     .     .     .     T     .     .
rail   =============   ===============   ===============   ===============   ==
         .     .     .     .     .     M     .     .     .     .     .     .
INNER                                                              Camel
next         camel

Order for moves and ties: Tom, Mia, Ada
Looking unworried: Mia about 3
                   fewest steps to a seat
  move   to        beat 3   beat 4   beat 5   as things stand
  left   inner 5     4        2        0      you get the Camel
  right  inner 7     4        3        0      you get the Camel
  cross  outer 6     2        3        0      you get the Camel
  block  gap 6       3        4        0      you get the Camel
Mia, your move? (left, right, cross, block, peek, advice, help, quit)
> left
Mia steps left to inner 5.
Ada steps right to outer 7.

*** The music stops on beat 3! ***

         1     2     3     4     5     6     7     8     9     10    11    12
next                                                         horse
OUTER                                            Horse
         .     .     .     .     .     .     A     .     .     T     .     .
rail   =============   ===============   ===============   ===============   ==
         .     .     .     .     M     .     .     .     .     .     .     .
INNER                                                              Camel
next         camel

Order for moves and ties: Tom, Mia, Ada
  Ada dashes 1 step to the Horse.
  Tom dashes 4 steps to the Camel.
Mia is left without a seat, and out of the game.
  Tom knew that beats 8, 9 and 10 were safe.
  Mia knew that beats 4, 7 and 9 were safe.
  Ada knew that beats 4, 5 and 9 were safe.

Press Enter to play round 2, or type quit.
>

=== Round 2: 2 riders, 1 animal ===
The organist whispers to you: "It won't stop on beats 4, 6 and 10."

--- Beat 1 ---

         1     2     3     4     5     6     7     8     9     10    11    12
next                                 camel
OUTER                    Camel
         .     .     .     .     .     .     .     .     .     .     A     .
rail   =============   ===============   ===============   ===============   ==
         .     .     .     .     .     .     .     .     T     .     .     .
INNER
next

Order for moves and ties: Tom, Ada
This beat is safe. Possible stops: 3 5 7 8 9
                   fewest steps to a seat
  move   to        beat 1   beat 2   beat 3   as things stand
  left   inner 8     5        2        1      you get the Camel
  right  inner 10    7        4        1      NO SEAT
  cross  outer 9     5        2        1      you get the Camel
  block  gap 9       6        3        0      NO SEAT
Tom, your move? (left, right, cross, block, advice, help, quit)
> advice
In your place, a computer rider would block gap 9.
Tom, your move? (left, right, cross, block, advice, help, quit)
> block
Tom blocks gap 9.
Ada steps left to outer 10.

--- Beat 2 ---
Ada steps left to outer 9.

         1     2     3     4     5     6     7     8     9     10    11    12
next                                             camel
OUTER                                Camel
         .     .     .     .     .     .     .     .     A     .     .     .
rail   =============   ===============   ===============[T]===============   ==
         .     .     .     .     .     .     .     .     .     .     .     .
INNER
next

Order for moves and ties: Ada, Tom
This beat is safe. Possible stops: 3 5 7 8 9
                   fewest steps to a seat
  move   to        beat 2   beat 3   beat 4   as things stand
  in     inner 9     4        1        0      NO SEAT
  out    outer 9     3        0        1      NO SEAT
Tom, your move? (in, out, advice, help, quit)
> advice
In your place, a computer rider would step out to outer 9.
Tom, your move? (in, out, advice, help, quit)
> out
Tom steps out to outer 9.

--- Beat 3 ---

         1     2     3     4     5     6     7     8     9     10    11    12
next                                                         camel
OUTER                                            Camel
         .     .     .     .     .     .     .     .     TA    .     .     .
rail   =============   ===============   ===============   ===============   ==
         .     .     .     .     .     .     .     .     .     .     .     .
INNER
next

Order for moves and ties: Tom, Ada
This beat is RISKY. Possible stops: 3 5 7 8 9
                   fewest steps to a seat
  move   to        beat 3   beat 4   beat 5   as things stand
  left   outer 8     0        1        2      you get the Camel
  right  outer 10    2        1        0      NO SEAT
  cross  inner 9     2        1        2      NO SEAT
  block  gap 9       2        1        2      NO SEAT
Tom, your move? (left, right, cross, block, advice, help, quit)
> advice
In your place, a computer rider would step left to outer 8.
Tom, your move? (left, right, cross, block, advice, help, quit)
> left
Tom steps left to outer 8, looking unworried about beat 5.
Ada steps left to outer 8, looking unworried about beat 5.

*** The music stops on beat 3! ***

         1     2     3     4     5     6     7     8     9     10    11    12
next                                                         camel
OUTER                                            Camel
         .     .     .     .     .     .     .     TA    .     .     .     .
rail   =============   ===============   ===============   ===============   ==
         .     .     .     .     .     .     .     .     .     .     .     .
INNER
next

Order for moves and ties: Tom, Ada
  Tom hops straight onto the Camel, winning a tie with Ada.
Ada is left without a seat, and out of the game.
  Tom knew that beats 4, 6 and 10 were safe.
  Ada knew that beats 4, 5 and 7 were safe.

Tom wins, as the last rider left!
To ride this one again: --riders 3 --seed 76 --people Mia,Tom
