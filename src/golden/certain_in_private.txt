$ --riders 3 --seed 138 --people Mia,Tom
MUSICAL CAROUSEL SEATS

There's one animal too few. Get a seat each time the music stops, and be the
last rider left.

THE RINGS  On each beat, outer animals go 2 places right and inner ones go 3,
           past you and the other riders. Place 12 leads round to place 1.
YOUR MOVE  You must move on every beat. Type a word or its first letter:
             left, right  step one place along your ring
             cross        go to the other ring, by the gap at 3, 6, 9 or 12
             block        stand in that gap. Nobody else can use it, except in
                          the dash, when squeezing past costs 3 extra steps
             in, out      leave the gap, as you must on the next beat
THE MUSIC  It stops once everyone has moved on a secret beat from 3 to 10. Each
           rider is privately told 3 beats that are safe. Use yours to get into
           place for the risky ones.
THE DASH   The shortest dash is settled first, then the next, and so on. Ties
           go to whoever moved first. Each beat, the first mover becomes last.
TELLS      A rider who strays from the seats by choice looks unworried about
           that beat. Rivals will guess that it's safe, so you can bluff them.
THE MENU   "As things stand" leaves out the moves still to come on this beat.
           Type advice to see what a computer rider would do in your place.
SHARING    The board shows each rider's initial. Look away from other people's
           hints. On your turn, type peek to see your own again.

=== Round 1: 3 riders, 2 animals ===
Everyone but Mia, look away. Mia, type show.
> show
The organist whispers to you: "It won't stop on beats 6, 7 and 8."
Press Enter to hide this.
>
[100 empty lines]
Everyone but Tom, look away. Tom, type show.
> show
The organist whispers to you: "It won't stop on beats 5, 6 and 9."
Press Enter to hide this.
>
[100 empty lines]

--- Beat 1 ---
Ada steps right to outer 10.

         1     2     3     4     5     6     7     8     9     10    11    12
next                                             camel
OUTER                                Camel
         .     .     .     .     .     T     .     .     .     A     .     .
rail   =============   ===============   ===============   ===============   ==
         .     .     .     .     .     .     .     .     .     .     M     .
INNER                          Horse
next                                             horse

Order for moves and ties: Ada, Mia, Tom
                   fewest steps to a seat
  move   to        beat 1   beat 2   beat 3   as things stand
  left   inner 10    5        1        1      you get the Horse
  right  inner 12    5        3        1      you get the Horse
Mia, your move? (left, right, peek, advice, help, quit)
> right
Mia steps right to inner 12.

         1     2     3     4     5     6     7     8     9     10    11    12
next                                             camel
OUTER                                Camel
         .     .     .     .     .     T     .     .     .     A     .     .
rail   =============   ===============   ===============   ===============   ==
         .     .     .     .     .     .     .     .     .     .     .     M
INNER                          Horse
next                                             horse

Order for moves and ties: Ada, Mia, Tom
                   fewest steps to a seat
  move   to        beat 1   beat 2   beat 3   as things stand
  left   outer 5     1        2        3      you get the Camel
  right  outer 7     1        0        1      you get the Camel
  cross  inner 6     1        1        3      you get the Camel
  block  gap 6       1        2        3      you get the Camel
Tom, your move? (left, right, cross, block, peek, advice, help, quit)
> right
Tom steps right to outer 7.

--- Beat 2 ---

         1     2     3     4     5     6     7     8     9     10    11    12
next                                                         camel
OUTER                                            Camel
         .     .     .     .     .     .     T     .     .     A     .     .
rail   =============   ===============   ===============   ===============   ==
         .     .     .     .     .     .     .     .     .     .     .     M
INNER                                            Horse
next                                                               horse

Order for moves and ties: Mia, Tom, Ada
                   fewest steps to a seat
  move   to        beat 2   beat 3   beat 4   as things stand
  left   inner 11    3        1        0      you get the Horse
  right  inner 1     5        1        0      NO SEAT
  cross  outer 12    4        1        0      NO SEAT
  block  gap 12      5        1        0      NO SEAT
Mia, your move? (left, right, cross, block, peek, advice, help, quit)
> block
Mia blocks gap 12.

         1     2     3     4     5     6     7     8     9     10    11    12
next                                                         camel
OUTER                                            Camel
         .     .     .     .     .     .     T     .     .     A     .     .
rail   =============   ===============   ===============   ===============[M]==
         .     .     .     .     .     .     .     .     .     .     .     .
INNER                                            Horse
next                                                               horse

Order for moves and ties: Mia, Tom, Ada
                   fewest steps to a seat
  move   to        beat 2   beat 3   beat 4   as things stand
  left   outer 6     2        3        3      you get the Camel
  right  outer 8     0        1        2      you get the Camel
Tom, your move? (left, right, peek, advice, help, quit)
> right
Tom steps right to outer 8.
Ada steps left to outer 9.

--- Beat 3 ---

         1     2     3     4     5     6     7     8     9     10    11    12
next                                                                     camel
OUTER                                                        Camel
         .     .     .     .     .     .     .     T     A     .     .     .
rail   =============   ===============   ===============   ===============[M]==
         .     .     .     .     .     .     .     .     .     .     .     .
INNER                                                              Horse
next         horse

Order for moves and ties: Tom, Ada, Mia
                   fewest steps to a seat
  move   to        beat 3   beat 4   beat 5   as things stand
  left   outer 7     3        4        1      NO SEAT
  right  outer 9     1        2        3      you get the Camel
Tom, your move? (left, right, peek, advice, help, quit)
> right
Tom steps right to outer 9, looking unworried about beat 5.
Ada steps right to outer 10.

         1     2     3     4     5     6     7     8     9     10    11    12
next                                                                     camel
OUTER                                                        Camel
         .     .     .     .     .     .     .     .     T     A     .     .
rail   =============   ===============   ===============   ===============[M]==
         .     .     .     .     .     .     .     .     .     .     .     .
INNER                                                              Horse
next         horse

Order for moves and ties: Tom, Ada, Mia
Looking unworried: Tom about 5
                   fewest steps to a seat
  move   to        beat 3   beat 4   beat 5   as things stand
  in     inner 12    1        0        1      you get the Horse
  out    outer 12    2        1        0      you get the Horse
Mia, your move? (in, out, peek, advice, help, quit)
> out
Mia steps out to outer 12.

--- Beat 4 ---
Ada steps right to outer 11, looking unworried about beat 6.

         1     2     3     4     5     6     7     8     9     10    11    12
next         camel
OUTER                                                                    Camel
         .     .     .     .     .     .     .     .     T     .     A     M
rail   =============   ===============   ===============   ===============   ==
         .     .     .     .     .     .     .     .     .     .     .     .
INNER        Horse
next                           horse

Order for moves and ties: Ada, Mia, Tom
Looking unworried: Tom about 5; Ada about 6
                   fewest steps to a seat
  move   to        beat 4   beat 5   beat 6   as things stand
  left   outer 11    1        2        2      you get the Horse
  right  outer 1     1        0        1      you get the Horse
  cross  inner 12    1        2        2      you get the Horse
  block  gap 12      1        2        3      you get the Horse
Mia, your move? (left, right, cross, block, peek, advice, help, quit)
> cross
Mia crosses to inner 12, looking unworried about beat 5.

         1     2     3     4     5     6     7     8     9     10    11    12
next         camel
OUTER                                                                    Camel
         .     .     .     .     .     .     .     .     T     .     A     .
rail   =============   ===============   ===============   ===============   ==
         .     .     .     .     .     .     .     .     .     .     .     M
INNER        Horse
next                           horse

Order for moves and ties: Ada, Mia, Tom
Looking unworried: Tom and Mia about 5; Ada about 6
                   fewest steps to a seat
  move   to        beat 4   beat 5   beat 6   as things stand
  left   outer 8     4        3        1      NO SEAT
  right  outer 10    2        3        1      NO SEAT
  cross  inner 9     4        3        1      NO SEAT
  block  gap 9       4        4        0      NO SEAT
Tom, your move? (left, right, cross, block, peek, advice, help, quit)
> cross
Tom crosses to inner 9.

--- Beat 5 ---

         1     2     3     4     5     6     7     8     9     10    11    12
next                     camel
OUTER        Camel
         .     .     .     .     .     .     .     .     .     .     A     .
rail   =============   ===============   ===============   ===============   ==
         .     .     .     .     .     .     .     .     T     .     .     M
INNER                          Horse
next                                             horse

Order for moves and ties: Mia, Tom, Ada
Looking unworried: Tom and Mia about 5; Ada about 6
                   fewest steps to a seat
  move   to        beat 5   beat 6   beat 7   as things stand
  left   inner 11    4        2        0      NO SEAT
  right  inner 1     4        3        0      you get the Horse
  cross  outer 12    2        3        0      you get the Camel
  block  gap 12      3        4        0      you get the Camel
Mia, your move? (left, right, cross, block, peek, advice, help, quit)
> right
Mia steps right to inner 1.

         1     2     3     4     5     6     7     8     9     10    11    12
next                     camel
OUTER        Camel
         .     .     .     .     .     .     .     .     .     .     A     .
rail   =============   ===============   ===============   ===============   ==
         M     .     .     .     .     .     .     .     T     .     .     .
INNER                          Horse
next                                             horse

Order for moves and ties: Mia, Tom, Ada
Looking unworried: Tom and Mia about 5; Ada about 6
                   fewest steps to a seat
  move   to        beat 5   beat 6   beat 7   as things stand
  left   inner 8     3        1        1      you get the Horse
  right  inner 10    5        1        1      NO SEAT
  cross  outer 9     5        1        1      NO SEAT
  block  gap 9       5        1        1      NO SEAT
Tom, your move? (left, right, cross, block, peek, advice, help, quit)
> right
Tom steps right to inner 10.
Ada steps right to outer 12.

--- Beat 6 ---

         1     2     3     4     5     6     7     8     9     10    11    12
next                                 camel
OUTER                    Camel
         .     .     .     .     .     .     .     .     .     .     .     A
rail   =============   ===============   ===============   ===============   ==
         M     .     .     .     .     .     .     .     .     T     .     .
INNER                                            Horse
next                                                               horse

Order for moves and ties: Tom, Ada, Mia
Looking unworried: Ada about 6
                   fewest steps to a seat
  move   to        beat 6   beat 7   beat 8   as things stand
  left   inner 9     1        1        0      you get the Horse
  right  inner 11    3        1        1      you get the Horse
Tom, your move? (left, right, peek, advice, help, quit)
> right
Tom steps right to inner 11.
Ada blocks gap 12.

         1     2     3     4     5     6     7     8     9     10    11    12
next                                 camel
OUTER                    Camel
         .     .     .     .     .     .     .     .     .     .     .     .
rail   =============   ===============   ===============   ===============[A]==
         M     .     .     .     .     .     .     .     .     .     T     .
INNER                                            Horse
next                                                               horse

Order for moves and ties: Tom, Ada, Mia
Looking unworried: Ada about 6
                   fewest steps to a seat
  move   to        beat 6   beat 7   beat 8   as things stand
  left   inner 12    4        0        0      NO SEAT
  right  inner 2     3        2        0      you get the Camel
Mia, your move? (left, right, peek, advice, help, quit)
> right
Mia steps right to inner 2, looking unworried about beat 7.

--- Beat 7 ---
Ada steps in to inner 12.

         1     2     3     4     5     6     7     8     9     10    11    12
next                                             camel
OUTER                                Camel
         .     .     .     .     .     .     .     .     .     .     .     .
rail   =============   ===============   ===============   ===============   ==
         .     M     .     .     .     .     .     .     .     .     T     A
INNER                                                              Horse
next         horse

Order for moves and ties: Ada, Mia, Tom
Looking unworried: Mia about 7
                   fewest steps to a seat
  move   to        beat 7   beat 8   beat 9   as things stand
  left   inner 1     2        0        2      you get the Camel
  right  inner 3     4        0        0      you get the Camel
Mia, your move? (left, right, peek, advice, help, quit)
> right
Mia steps right to inner 3.

         1     2     3     4     5     6     7     8     9     10    11    12
next                                             camel
OUTER                                Camel
         .     .     .     .     .     .     .     .     .     .     .     .
rail   =============   ===============   ===============   ===============   ==
         .     .     M     .     .     .     .     .     .     .     T     A
INNER                                                              Horse
next         horse

Order for moves and ties: Ada, Mia, Tom
Looking unworried: Mia about 7
                   fewest steps to a seat
  move   to        beat 7   beat 8   beat 9   as things stand
  left   inner 10    1        2        1      NO SEAT
  right  inner 12    1        1        1      NO SEAT
Tom, your move? (left, right, peek, advice, help, quit)
> right
Tom steps right to inner 12.

--- Beat 8 ---

         1     2     3     4     5     6     7     8     9     10    11    12
next                                                         camel
OUTER                                            Camel
         .     .     .     .     .     .     .     .     .     .     .     .
rail   =============   ===============   ===============   ===============   ==
         .     .     M     .     .     .     .     .     .     .     .     TA
INNER        Horse
next                           horse

Order for moves and ties: Mia, Tom, Ada
                   fewest steps to a seat
  move   to        beat 8   beat 9   beat 10  as things stand
  left   inner 2     0        2        1      you get the Horse
  right  inner 4     2        0        2      you get the Horse
  cross  outer 3     2        2        1      you get the Horse
  block  gap 3       2        2        2      you get the Horse
Mia, your move? (left, right, cross, block, peek, advice, help, quit)
> right
Mia steps right to inner 4.

         1     2     3     4     5     6     7     8     9     10    11    12
next                                                         camel
OUTER                                            Camel
         .     .     .     .     .     .     .     .     .     .     .     .
rail   =============   ===============   ===============   ===============   ==
         .     .     .     M     .     .     .     .     .     .     .     TA
INNER        Horse
next                           horse

Order for moves and ties: Mia, Tom, Ada
                   fewest steps to a seat
  move   to        beat 8   beat 9   beat 10  as things stand
  left   inner 11    3        3        0      you get the Camel
  right  inner 1     1        3        0      you get the Horse
  cross  outer 12    3        1        0      you get the Camel
  block  gap 12      3        2        0      you get the Camel
Tom, your move? (left, right, cross, block, peek, advice, help, quit)
> cross
Tom crosses to outer 12.
Ada steps right to inner 1, looking unworried about beat 9.

--- Beat 9 ---

         1     2     3     4     5     6     7     8     9     10    11    12
next                                                                     camel
OUTER                                                        Camel
         .     .     .     .     .     .     .     .     .     .     .     T
rail   =============   ===============   ===============   ===============   ==
         A     .     .     M     .     .     .     .     .     .     .     .
INNER                          Horse
next                                             horse

Order for moves and ties: Tom, Ada, Mia
Looking unworried: Ada about 9
                   fewest steps to a seat
  move   to        beat 9   beat 10  as things stand
  left   outer 11    1        0      you get the Camel
  right  outer 1     3        0      you get the Camel
  cross  inner 12    3        0      you get the Camel
  block  gap 12      3        0      you get the Camel
Tom, your move? (left, right, cross, block, peek, advice, help, quit)
> cross
Tom crosses to inner 12.
Ada steps left to inner 12.

         1     2     3     4     5     6     7     8     9     10    11    12
next                                                                     camel
OUTER                                                        Camel
         .     .     .     .     .     .     .     .     .     .     .     .
rail   =============   ===============   ===============   ===============   ==
         .     .     .     M     .     .     .     .     .     .     .     TA
INNER                          Horse
next                                             horse

Order for moves and ties: Tom, Ada, Mia
Looking unworried: Ada about 9
                   fewest steps to a seat
  move   to        beat 9   beat 10  as things stand
  left   inner 3     2        3      you get the Horse
  right  inner 5     0        2      you get the Horse
Mia, your move? (left, right, peek, advice, help, quit)
> right
Mia steps right to inner 5.

--- Beat 10 ---
Ada crosses to outer 12.

         1     2     3     4     5     6     7     8     9     10    11    12
next         camel
OUTER                                                                    Camel
         .     .     .     .     .     .     .     .     .     .     .     A
rail   =============   ===============   ===============   ===============   ==
         .     .     .     .     M     .     .     .     .     .     .     T
INNER                                            Horse
next                                                               horse

Order for moves and ties: Ada, Mia, Tom
                   fewest steps to a seat
  move   to        beat 10  as things stand
  left   inner 4     4      you get the Horse
  right  inner 6     2      you get the Horse
Mia, your move? (left, right, peek, advice, help, quit)
> advice
Everyone but Mia, look away. Mia, type show.
> show
In your place, a computer rider would step right to inner 6.
Press Enter to hide this.
>
[100 empty lines]

         1     2     3     4     5     6     7     8     9     10    11    12
next         camel
OUTER                                                                    Camel
         .     .     .     .     .     .     .     .     .     .     .     A
rail   =============   ===============   ===============   ===============   ==
         .     .     .     .     M     .     .     .     .     .     .     T
INNER                                            Horse
next                                                               horse

Order for moves and ties: Ada, Mia, Tom
                   fewest steps to a seat
  move   to        beat 10  as things stand
  left   inner 4     4      you get the Horse
  right  inner 6     2      you get the Horse
Mia, your move? (left, right, peek, advice, help, quit)
> right
Mia steps right to inner 6.

         1     2     3     4     5     6     7     8     9     10    11    12
next         camel
OUTER                                                                    Camel
         .     .     .     .     .     .     .     .     .     .     .     A
rail   =============   ===============   ===============   ===============   ==
         .     .     .     .     .     M     .     .     .     .     .     T
INNER                                            Horse
next                                                               horse

Order for moves and ties: Ada, Mia, Tom
                   fewest steps to a seat
  move   to        beat 10  as things stand
  left   inner 11    2      NO SEAT
  right  inner 1     2      NO SEAT
  cross  outer 12    0      NO SEAT
  block  gap 12      1      NO SEAT
Tom, your move? (left, right, cross, block, peek, advice, help, quit)
> advice
Everyone but Tom, look away. Tom, type show.
> show
In your place, a computer rider would step right to inner 1.
Press Enter to hide this.
>
[100 empty lines]

         1     2     3     4     5     6     7     8     9     10    11    12
next         camel
OUTER                                                                    Camel
         .     .     .     .     .     .     .     .     .     .     .     A
rail   =============   ===============   ===============   ===============   ==
         .     .     .     .     .     M     .     .     .     .     .     T
INNER                                            Horse
next                                                               horse

Order for moves and ties: Ada, Mia, Tom
                   fewest steps to a seat
  move   to        beat 10  as things stand
  left   inner 11    2      NO SEAT
  right  inner 1     2      NO SEAT
  cross  outer 12    0      NO SEAT
  block  gap 12      1      NO SEAT
Tom, your move? (left, right, cross, block, peek, advice, help, quit)
> right
Tom steps right to inner 1.

*** The music stops on beat 10! ***

         1     2     3     4     5     6     7     8     9     10    11    12
next         camel
OUTER                                                                    Camel
         .     .     .     .     .     .     .     .     .     .     .     A
rail   =============   ===============   ===============   ===============   ==
         T     .     .     .     .     M     .     .     .     .     .     .
INNER                                            Horse
next                                                               horse

Order for moves and ties: Ada, Mia, Tom
  Ada hops straight onto the Camel.
  Mia dashes 2 steps to the Horse.
Tom is left without a seat, and out of the game.
  Ada knew that beats 5, 6 and 9 were safe.
  Mia knew that beats 6, 7 and 8 were safe.
  Tom knew that beats 5, 6 and 9 were safe.

Press Enter to play round 2, or type quit.
> quit
You step off the carousel.
To ride this one again: --riders 3 --seed 138 --people Mia,Tom
