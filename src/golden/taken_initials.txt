$ --riders 6 --seed 3 --people Ann,Bob
MUSICAL CAROUSEL SEATS

There's one animal too few. Get a seat each time the music stops, and be the
last rider left.

THE RINGS  On each beat, outer animals go 2 places right and inner ones go 3,
           past you and the other riders. Place 12 leads round to place 1.
YOUR MOVE  You must move on every beat. Type a word or its first letter:
             left, right  step one place along your ring
             cross        go to the other ring, by the gap at 3, 6, 9 or 12
             block        stand in that gap. Nobody else can use it, except in
                          the dash, when squeezing past costs 3 extra steps
             in, out      leave the gap, as you must on the next beat
THE MUSIC  It stops once everyone has moved on a secret beat from 3 to 10. Each
           rider is privately told 3 beats that are safe. Use yours to get into
           place for the risky ones.
THE DASH   The shortest dash is settled first, then the next, and so on. Ties
           go to whoever moved first. Each beat, the first mover becomes last.
TELLS      A rider who strays from the seats by choice looks unworried about
           that beat. Rivals will guess that it's safe, so you can bluff them.
THE MENU   "As things stand" leaves out the moves still to come on this beat.
           Type advice to see what a computer rider would do in your place.
SHARING    The board shows each rider's initial. Look away from other people's
           hints. On your turn, type peek to see your own again.

=== Round 1: 6 riders, 5 animals ===
Everyone but Ann, look away. Ann, type show.
> show
The organist whispers to you: "It won't stop on beats 4, 5 and 6."
Press Enter to hide this.
>
[100 empty lines]
Everyone but Bob, look away. Bob, type show.
> show
The organist whispers to you: "It won't stop on beats 3, 7 and 9."
Press Enter to hide this.
>
[100 empty lines]

--- Beat 1 ---
Cleo steps right to inner 6.
Finn steps left to outer 3.

         1     2     3     4     5     6     7     8     9     10    11    12
next                                       tiger             camel  lion
OUTER                          Tiger             Camel  Lion
         .     E     F     .     .     .     .     .     .     .     .     A
rail   =============   ===============   ===============   ===============   ==
         .     .     .     .     .     CD    .     .     .     B     .     .
INNER                     Swan                               Horse
next   horse                                swan

Order for moves and ties: Cleo, Finn, Bob, Ann, Dev, Esme
                   fewest steps to a seat
  move   to        beat 1   beat 2   beat 3   as things stand
  left   inner 9     1        1        0      you get the Horse
  right  inner 11    1        1        0      you get the Horse
Bob, your move? (left, right, peek, advice, help, quit)
> left
Bob steps left to inner 9.

         1     2     3     4     5     6     7     8     9     10    11    12
next                                       tiger             camel  lion
OUTER                          Tiger             Camel  Lion
         .     E     F     .     .     .     .     .     .     .     .     A
rail   =============   ===============   ===============   ===============   ==
         .     .     .     .     .     CD    .     .     B     .     .     .
INNER                     Swan                               Horse
next   horse                                swan

Order for moves and ties: Cleo, Finn, Bob, Ann, Dev, Esme
                   fewest steps to a seat
  move   to        beat 1   beat 2   beat 3   as things stand
  left   outer 11    2        0        0      you get the Lion
  right  outer 1     4        1        0      you get the Lion
  cross  inner 12    2        0        0      you get the Lion
  block  gap 12      3        1        0      you get the Lion
Ann, your move? (left, right, cross, block, peek, advice, help, quit)
> right
Ann steps right to outer 1.
Dev crosses to outer 6.
Esme steps right to outer 3.

--- Beat 2 ---
Finn steps left to outer 2.

         1     2     3     4     5     6     7     8     9     10    11    12
next    lion                                           tiger             camel
OUTER                                      Tiger             Camel  Lion
         A     F     E     .     .     D     .     .     .     .     .     .
rail   =============   ===============   ===============   ===============   ==
         .     .     .     .     .     C     .     .     B     .     .     .
INNER  Horse                                Swan
next                     horse                                swan

Order for moves and ties: Finn, Bob, Ann, Dev, Esme, Cleo
                   fewest steps to a seat
  move   to        beat 2   beat 3   beat 4   as things stand
  left   inner 8     1        1        1      you get the Swan
  right  inner 10    3        1        1      you get the Camel
  cross  outer 9     1        1        0      you get the Camel
  block  gap 9       2        0        1      you get the Camel
Bob, your move? (left, right, cross, block, peek, advice, help, quit)
> cross
Bob crosses to outer 9.

         1     2     3     4     5     6     7     8     9     10    11    12
next    lion                                           tiger             camel
OUTER                                      Tiger             Camel  Lion
         A     F     E     .     .     D     .     .     B     .     .     .
rail   =============   ===============   ===============   ===============   ==
         .     .     .     .     .     C     .     .     .     .     .     .
INNER  Horse                                Swan
next                     horse                                swan

Order for moves and ties: Finn, Bob, Ann, Dev, Esme, Cleo
                   fewest steps to a seat
  move   to        beat 2   beat 3   beat 4   as things stand
  left   outer 12    1        0        0      you get the Lion
  right  outer 2     3        0        0      NO SEAT
Ann, your move? (left, right, peek, advice, help, quit)
> quit
You step off the carousel.
To ride this one again: --riders 6 --seed 3 --people Ann,Bob
