$ --riders 3 --seed 70 --people mia,Tom
MUSICAL CAROUSEL SEATS

There's one animal too few. Get a seat each time the music stops, and be the
last rider left.

THE RINGS  On each beat, outer animals go 2 places right and inner ones go 3,
           past you and the other riders. Place 12 leads round to place 1.
YOUR MOVE  You must move on every beat. Type a word or its first letter:
             left, right  step one place along your ring
             cross        go to the other ring, by the gap at 3, 6, 9 or 12
             block        stand in that gap. Nobody else can use it, except in
                          the dash, when squeezing past costs 3 extra steps
             in, out      leave the gap, as you must on the next beat
THE MUSIC  It stops once everyone has moved on a secret beat from 3 to 10. Each
           rider is privately told 3 beats that are safe. Use yours to get into
           place for the risky ones.
THE DASH   The shortest dash is settled first, then the next, and so on. Ties
           go to whoever moved first. Each beat, the first mover becomes last.
TELLS      A rider who strays from the seats by choice looks unworried about
           that beat. Rivals will guess that it's safe, so you can bluff them.
THE MENU   "As things stand" leaves out the moves still to come on this beat.
           Type advice to see what a computer rider would do in your place.
SHARING    The board shows each rider's initial. Look away from other people's
           hints. On your turn, type peek to see your own again.

=== Round 1: 3 riders, 2 animals ===
Everyone but Mia, look away. Mia, type show.
> show
The organist whispers to you: "It won't stop on beats 6, 7 and 10."
Press Enter to hide this.
>
[100 empty lines]
Everyone but Tom, look away. Tom, type show.
> show
The organist whispers to you: "It won't stop on beats 5, 9 and 10."
Press Enter to hide this.
>
[100 empty lines]

--- Beat 1 ---

         1     2     3     4     5     6     7     8     9     10    11    12
next   horse
OUTER                                                              Horse
         A     .     .     .     .     .     .     .     .     .     .     .
rail   =============   ===============   ===============   ===============   ==
         .     .     .     .     .     .     .     M     T     .     .     .
INNER                                      Camel
next                                                         camel

Order for moves and ties: Mia, Ada, Tom
                   fewest steps to a seat
  move   to        beat 1   beat 2   beat 3   as things stand
  left   inner 7     0        2        3      you get the Camel
  right  inner 9     2        0        2      you get the Camel
Mia, your move? (left, right, peek, advice, help, quit)
> left
Mia steps left to inner 7.
Ada steps left to outer 12.

         1     2     3     4     5     6     7     8     9     10    11    12
next   horse
OUTER                                                              Horse
         .     .     .     .     .     .     .     .     .     .     .     A
rail   =============   ===============   ===============   ===============   ==
         .     .     .     .     .     .     M     .     T     .     .     .
INNER                                      Camel
next                                                         camel

Order for moves and ties: Mia, Ada, Tom
                   fewest steps to a seat
  move   to        beat 1   beat 2   beat 3   as things stand
  left   inner 8     1        1        3      NO SEAT
  right  inner 10    3        1        1      NO SEAT
  cross  outer 9     2        1        3      NO SEAT
  block  gap 9       3        1        3      NO SEAT
Tom, your move? (left, right, cross, block, peek, advice, help, quit)
> right
Tom steps right to inner 10.

--- Beat 2 ---
Ada crosses to inner 12.

         1     2     3     4     5     6     7     8     9     10    11    12
next               horse
OUTER  Horse
         .     .     .     .     .     .     .     .     .     .     .     .
rail   =============   ===============   ===============   ===============   ==
         .     .     .     .     .     .     M     .     .     T     .     A
INNER                                                        Camel
next   camel

Order for moves and ties: Ada, Tom, Mia
                   fewest steps to a seat
  move   to        beat 2   beat 3   beat 4   as things stand
  left   inner 9     1        3        3      you get the Camel
  right  inner 11    1        1        3      you get the Camel
Tom, your move? (left, right, peek, advice, help, quit)
> right
Tom steps right to inner 11.

         1     2     3     4     5     6     7     8     9     10    11    12
next               horse
OUTER  Horse
         .     .     .     .     .     .     .     .     .     .     .     .
rail   =============   ===============   ===============   ===============   ==
         .     .     .     .     .     .     M     .     .     .     T     A
INNER                                                        Camel
next   camel

Order for moves and ties: Ada, Tom, Mia
                   fewest steps to a seat
  move   to        beat 2   beat 3   beat 4   as things stand
  left   inner 6     4        3        0      NO SEAT
  right  inner 8     2        4        2      NO SEAT
Mia, your move? (left, right, peek, advice, help, quit)
> right
Mia steps right to inner 8, looking unworried about beat 4.

--- Beat 3 ---

         1     2     3     4     5     6     7     8     9     10    11    12
next                           horse
OUTER              Horse
         .     .     .     .     .     .     .     .     .     .     .     .
rail   =============   ===============   ===============   ===============   ==
         .     .     .     .     .     .     .     M     .     .     T     A
INNER  Camel
next                     camel

Order for moves and ties: Tom, Mia, Ada
Looking unworried: Mia about 4
                   fewest steps to a seat
  move   to        beat 3   beat 4   beat 5   as things stand
  left   inner 10    3        5        1      you get the Horse
  right  inner 12    1        3        3      you get the Camel
Tom, your move? (left, right, peek, advice, help, quit)
> left
Tom steps left to inner 10, looking unworried about beat 4.

         1     2     3     4     5     6     7     8     9     10    11    12
next                           horse
OUTER              Horse
         .     .     .     .     .     .     .     .     .     .     .     .
rail   =============   ===============   ===============   ===============   ==
         .     .     .     .     .     .     .     M     .     T     .     A
INNER  Camel
next                     camel

Order for moves and ties: Tom, Mia, Ada
Looking unworried: Mia and Tom about 4
                   fewest steps to a seat
  move   to        beat 3   beat 4   beat 5   as things stand
  left   inner 7     5        2        0      you get the Horse
  right  inner 9     4        4        0      NO SEAT
Mia, your move? (left, right, peek, advice, help, quit)
> left
Mia steps left to inner 7.
Ada notices how calm Mia looks, and changes course.
Ada notices how calm Tom looks, and changes course.
Ada steps left to inner 11, looking unworried about beat 4.

*** The music stops on beat 3! ***

         1     2     3     4     5     6     7     8     9     10    11    12
next                           horse
OUTER              Horse
         .     .     .     .     .     .     .     .     .     .     .     .
rail   =============   ===============   ===============   ===============   ==
         .     .     .     .     .     .     M     .     .     T     A     .
INNER  Camel
next                     camel

Order for moves and ties: Tom, Mia, Ada
  Ada dashes 2 steps to the Camel.
  Mia dashes 5 steps to the Horse.
Tom is left without a seat, and out of the game.
  Tom knew that beats 5, 9 and 10 were safe.
  Mia knew that beats 6, 7 and 10 were safe.
  Ada knew that beats 5, 8 and 9 were safe.

Press Enter to play round 2, or type quit.
>

=== Round 2: 2 riders, 1 animal ===
The organist whispers to you: "It won't stop on beats 5, 7 and 8."

--- Beat 1 ---

         1     2     3     4     5     6     7     8     9     10    11    12
next
OUTER
         .     .     .     .     A     .     .     .     .     .     .     .
rail   =============   ===============   ===============   ===============   ==
         .     .     .     .     .     M     .     .     .     .     .     .
INNER                                      Camel
next                                                         camel

Order for moves and ties: Mia, Ada
This beat is safe. Possible stops: 3 4 6 9 10
                   fewest steps to a seat
  move   to        beat 1   beat 2   beat 3   as things stand
  left   inner 5     2        4        2      you get the Camel
  right  inner 7     0        2        4      you get the Camel
  cross  outer 6     2        4        4      you get the Camel
  block  gap 6       2        4        4      you get the Camel
Mia, your move? (left, right, cross, block, advice, help, quit)
> right
Mia steps right to inner 7, looking unworried about beat 3.
Ada steps left to outer 4.

--- Beat 2 ---
Ada steps left to outer 3.

         1     2     3     4     5     6     7     8     9     10    11    12
next
OUTER
         .     .     A     .     .     .     .     .     .     .     .     .
rail   =============   ===============   ===============   ===============   ==
         .     .     .     .     .     .     M     .     .     .     .     .
INNER                                                        Camel
next   camel

Order for moves and ties: Ada, Mia
This beat is safe. Possible stops: 3 4 6 9 10
Looking unworried: Mia about 3
                   fewest steps to a seat
  move   to        beat 2   beat 3   beat 4   as things stand
  left   inner 6     4        4        0      you get the Camel
  right  inner 8     2        4        2      you get the Camel
Mia, your move? (left, right, advice, help, quit)
> right
Mia steps right to inner 8, looking unworried about beat 4.

--- Beat 3 ---

         1     2     3     4     5     6     7     8     9     10    11    12
next
OUTER
         .     .     A     .     .     .     .     .     .     .     .     .
rail   =============   ===============   ===============   ===============   ==
         .     .     .     .     .     .     .     M     .     .     .     .
INNER  Camel
next                     camel

Order for moves and ties: Mia, Ada
This beat is RISKY. Possible stops: 3 4 6 9 10
Looking unworried: Mia about 3; Mia about 4
                   fewest steps to a seat
  move   to        beat 3   beat 4   beat 5   as things stand
  left   inner 7     6        2        0      NO SEAT
  right  inner 9     4        4        0      NO SEAT
Mia, your move? (left, right, advice, help, quit)
> left
Mia steps left to inner 7.
Ada crosses to inner 3.

*** The music stops on beat 3! ***

         1     2     3     4     5     6     7     8     9     10    11    12
next
OUTER
         .     .     .     .     .     .     .     .     .     .     .     .
rail   =============   ===============   ===============   ===============   ==
         .     .     A     .     .     .     M     .     .     .     .     .
INNER  Camel
next                     camel

Order for moves and ties: Mia, Ada
  Ada dashes 2 steps to the Camel.
Mia is left without a seat, and out of the game.
  Mia knew that beats 5, 7 and 8 were safe.
  Ada knew that beats 6, 9 and 10 were safe.

Ada wins, as the last rider left!
To ride this one again: --riders 3 --seed 70 --people Mia,Tom
