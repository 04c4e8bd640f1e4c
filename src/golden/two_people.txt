$ --riders 2 --seed 7 --people Mia,Tom
MUSICAL CAROUSEL SEATS

There's one animal too few. Get a seat each time the music stops, and be the
last rider left.

THE RINGS  On each beat, outer animals go 2 places right and inner ones go 3,
           past you and the other riders. Place 12 leads round to place 1.
YOUR MOVE  You must move on every beat. Type a word or its first letter:
             left, right  step one place along your ring
             cross        go to the other ring, by the gap at 3, 6, 9 or 12
             block        stand in that gap. Nobody else can use it, except in
                          the dash, when squeezing past costs 3 extra steps
             in, out      leave the gap, as you must on the next beat
THE MUSIC  It stops once everyone has moved on a secret beat from 3 to 10. Each
           rider is privately told 3 beats that are safe. Use yours to get into
           place for the risky ones.
THE DASH   The shortest dash is settled first, then the next, and so on. Ties
           go to whoever moved first. Each beat, the first mover becomes last.
TELLS      A rider who strays from the seats by choice looks unworried about
           that beat. Rivals will guess that it's safe, so you can bluff them.
THE MENU   "As things stand" leaves out the moves still to come on this beat.
           Type advice to see what a computer rider would do in your place.
SHARING    The board shows each rider's initial. Look away from other people's
           hints. On your turn, type peek to see your own again.

=== Round 1: 2 riders, 1 animal ===
Everyone but Mia, look away. Mia, type show.
> show
The organist whispers to you: "It won't stop on beats 4, 6 and 7."
Press Enter to hide this.
>
[100 empty lines]
Everyone but Tom, look away. Tom, type show.
>
Everyone but Tom, look away. Tom, type show.
> show
The organist whispers to you: "It won't stop on beats 7, 9 and 10."
Press Enter to hide this.
>
[100 empty lines]

--- Beat 1 ---

         1     2     3     4     5     6     7     8     9     10    11    12
next
OUTER
         .     .     .     .     .     .     .     .     .     .     T     .
rail   =============   ===============   ===============   ===============   ==
         .     .     .     M     .     .     .     .     .     .     .     .
INNER                                                                    Camel
next               camel

Order for moves and ties: Mia, Tom
                   fewest steps to a seat
  move   to        beat 1   beat 2   beat 3   as things stand
  left   inner 3     3        1        1      NO SEAT
  right  inner 5     5        1        1      NO SEAT
Mia, your move? (left, right, peek, advice, help, quit)
> right
Mia steps right to inner 5.

         1     2     3     4     5     6     7     8     9     10    11    12
next
OUTER
         .     .     .     .     .     .     .     .     .     .     T     .
rail   =============   ===============   ===============   ===============   ==
         .     .     .     .     M     .     .     .     .     .     .     .
INNER                                                                    Camel
next               camel

Order for moves and ties: Mia, Tom
                   fewest steps to a seat
  move   to        beat 1   beat 2   beat 3   as things stand
  left   outer 10    3        5        3      you get the Camel
  right  outer 12    1        3        5      you get the Camel
Tom, your move? (left, right, peek, advice, help, quit)
> left
Tom steps left to outer 10.

--- Beat 2 ---

         1     2     3     4     5     6     7     8     9     10    11    12
next
OUTER
         .     .     .     .     .     .     .     .     .     T     .     .
rail   =============   ===============   ===============   ===============   ==
         .     .     .     .     M     .     .     .     .     .     .     .
INNER              Camel
next                                 camel

Order for moves and ties: Tom, Mia
                   fewest steps to a seat
  move   to        beat 2   beat 3   beat 4   as things stand
  left   outer 9     7        3        0      NO SEAT
  right  outer 11    5        5        1      NO SEAT
Tom, your move? (left, right, peek, advice, help, quit)
> left
Tom steps left to outer 9.

         1     2     3     4     5     6     7     8     9     10    11    12
next
OUTER
         .     .     .     .     .     .     .     .     T     .     .     .
rail   =============   ===============   ===============   ===============   ==
         .     .     .     .     M     .     .     .     .     .     .     .
INNER              Camel
next                                 camel

Order for moves and ties: Tom, Mia
                   fewest steps to a seat
  move   to        beat 2   beat 3   beat 4   as things stand
  left   inner 4     1        1        3      you get the Camel
  right  inner 6     3        1        1      you get the Camel
Mia, your move? (left, right, peek, advice, help, quit)
> peek
Everyone but Mia, look away. Mia, type show.
> show
The organist whispers to you: "It won't stop on beats 4, 6 and 7."
This beat is safe. Possible stops: 3 5 8 9 10
Press Enter to hide this.
>
[100 empty lines]

         1     2     3     4     5     6     7     8     9     10    11    12
next
OUTER
         .     .     .     .     .     .     .     .     T     .     .     .
rail   =============   ===============   ===============   ===============   ==
         .     .     .     .     M     .     .     .     .     .     .     .
INNER              Camel
next                                 camel

Order for moves and ties: Tom, Mia
                   fewest steps to a seat
  move   to        beat 2   beat 3   beat 4   as things stand
  left   inner 4     1        1        3      you get the Camel
  right  inner 6     3        1        1      you get the Camel
Mia, your move? (left, right, peek, advice, help, quit)
> left
Mia steps left to inner 4, looking unworried about beat 4.

--- Beat 3 ---

         1     2     3     4     5     6     7     8     9     10    11    12
next
OUTER
         .     .     .     .     .     .     .     .     T     .     .     .
rail   =============   ===============   ===============   ===============   ==
         .     .     .     M     .     .     .     .     .     .     .     .
INNER                                Camel
next                                                   camel

Order for moves and ties: Mia, Tom
Looking unworried: Mia about 4
                   fewest steps to a seat
  move   to        beat 3   beat 4   beat 5   as things stand
  left   inner 3     3        5        1      you get the Camel
  right  inner 5     1        3        3      you get the Camel
Mia, your move? (left, right, peek, advice, help, quit)
> left
Mia steps left to inner 3.

         1     2     3     4     5     6     7     8     9     10    11    12
next
OUTER
         .     .     .     .     .     .     .     .     T     .     .     .
rail   =============   ===============   ===============   ===============   ==
         .     .     M     .     .     .     .     .     .     .     .     .
INNER                                Camel
next                                                   camel

Order for moves and ties: Mia, Tom
Looking unworried: Mia about 4
                   fewest steps to a seat
  move   to        beat 3   beat 4   beat 5   as things stand
  left   outer 8     3        1        3      NO SEAT
  right  outer 10    5        1        1      NO SEAT
  cross  inner 9     3        1        1      NO SEAT
  block  gap 9       4        0        2      NO SEAT
Tom, your move? (left, right, cross, block, peek, advice, help, quit)
> cross
Tom crosses to inner 9.

*** The music stops on beat 3! ***

         1     2     3     4     5     6     7     8     9     10    11    12
next
OUTER
         .     .     .     .     .     .     .     .     .     .     .     .
rail   =============   ===============   ===============   ===============   ==
         .     .     M     .     .     .     .     .     T     .     .     .
INNER                                Camel
next                                                   camel

Order for moves and ties: Mia, Tom
  Mia dashes 3 steps to the Camel, winning a tie with Tom.
Tom is left without a seat, and out of the game.
  Mia knew that beats 4, 6 and 7 were safe.
  Tom knew that beats 7, 9 and 10 were safe.

Mia wins, as the last rider left!
To ride this one again: --riders 2 --seed 7 --people Mia,Tom
