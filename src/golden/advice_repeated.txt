$ --riders 5 --seed 7
MUSICAL CAROUSEL SEATS

There's one animal too few. Get a seat each time the music stops, and be the
last rider left.

THE RINGS  On each beat, outer animals go 2 places right and inner ones go 3,
           past you (@) and the other riders. Place 12 leads round to place 1.
YOUR MOVE  You must move on every beat. Type a word or its first letter:
             left, right  step one place along your ring
             cross        go to the other ring, by the gap at 3, 6, 9 or 12
             block        stand in that gap. Nobody else can use it, except in
                          the dash, when squeezing past costs 3 extra steps
             in, out      leave the gap, as you must on the next beat
THE MUSIC  It stops once everyone has moved on a secret beat from 3 to 10. Each
           rider is privately told 3 beats that are safe. Use yours to get into
           place for the risky ones.
THE DASH   The shortest dash is settled first, then the next, and so on. Ties
           go to whoever moved first. Each beat, the first mover becomes last.
TELLS      A rider who strays from the seats by choice looks unworried about
           that beat. Rivals will guess that it's safe, so you can bluff them.
THE MENU   "As things stand" leaves out the moves still to come on this beat.
           Type advice to see what a computer rider would do in your place.

=== Round 1: 5 riders, 4 animals ===
The organist whispers to you: "It won't stop on beats 4, 5 and 6."

--- Beat 1 ---

         1     2     3     4     5     6     7     8     9     10    11    12
next          lion                                     camel
OUTER                                      Camel                          Lion
         .     .     B     .     .     .     .     C     .     .     .     @
rail   =============   ===============   ===============   ===============   ==
         .     .     .     A     .     .     .     .     .     .     D     .
INNER                                                        Horse  Swan
next   horse  swan

Order for moves and ties: You, Dev, Bram, Ada, Cleo
This beat is safe. Possible stops: 3 7 8 9 10
                   fewest steps to a seat
  move   to        beat 1   beat 2   beat 3   as things stand
  left   outer 11    1        1        0      you get the Lion
  right  outer 1     1        0        0      you get the Lion
  cross  inner 12    1        0        0      you get the Lion
  block  gap 12      1        1        0      you get the Lion
Your move? (left, right, cross, block, advice, help, quit)
> advice
In your place, a computer rider would block gap 12.
Your move? (left, right, cross, block, advice, help, quit)
> cross
You cross to inner 12.
Dev steps right to inner 12.
Bram steps left to outer 2.
Ada steps left to inner 3.
Cleo steps right to outer 9.

--- Beat 2 ---
Dev blocks gap 12.
Bram steps left to outer 1.
Ada steps left to inner 2, looking unworried about beat 4.
Cleo steps right to outer 10.

         1     2     3     4     5     6     7     8     9     10    11    12
next                      lion                                     camel
OUTER         Lion                                     Camel
         B     .     .     .     .     .     .     .     .     C     .     .
rail   =============   ===============   ===============   ===============[D]==
         .     A     .     .     .     .     .     .     .     .     .     @
INNER  Horse  Swan
next                     horse  swan

Order for moves and ties: Dev, Bram, Ada, Cleo, You
This beat is safe. Possible stops: 3 7 8 9 10
                   fewest steps to a seat
  move   to        beat 2   beat 3   beat 4   as things stand
  left   inner 11    2        2        1      NO SEAT
  right  inner 1     0        2        1      you get the Horse
Your move? (left, right, advice, help, quit)
> a
In your place, a computer rider would step left to inner 11.
Your move? (left, right, advice, help, quit)
>  ADVICE 
In your place, a computer rider would step left to inner 11.
Your move? (left, right, advice, help, quit)
> right
You step right to inner 1.

--- Beat 3 ---
Bram steps right to outer 2.
Ada steps left to inner 1.
Cleo steps right to outer 11.

         1     2     3     4     5     6     7     8     9     10    11    12
next   camel                          lion
OUTER                     Lion                                     Camel
         .     B     .     .     .     .     .     .     .     .     C     .
rail   =============   ===============   ===============   ===============[D]==
         A@    .     .     .     .     .     .     .     .     .     .     .
INNER                    Horse  Swan
next                                       horse  swan

Order for moves and ties: Bram, Ada, Cleo, You, Dev
This beat is RISKY. Possible stops: 3 7 8 9 10
                   fewest steps to a seat
  move   to        beat 3   beat 4   beat 5   as things stand
  left   inner 12    2        1        0      you get the Swan
  right  inner 2     2        3        0      you get the Horse
Your move? (left, right, advice, help, quit)
> quit
You step off the carousel.
To ride this one again: --riders 5 --seed 7
