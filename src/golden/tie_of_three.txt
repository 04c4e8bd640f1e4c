$ --riders 6 --seed 1
MUSICAL CAROUSEL SEATS

There's one animal too few. Get a seat each time the music stops, and be the
last rider left.

THE RINGS  On each beat, outer animals go 2 places right and inner ones go 3,
           past you (@) and the other riders. Place 12 leads round to place 1.
YOUR MOVE  You must move on every beat. Type a word or its first letter:
             left, right  step one place along your ring
             cross        go to the other ring, by the gap at 3, 6, 9 or 12
             block        stand in that gap. Nobody else can use it, except in
                          the dash, when squeezing past costs 3 extra steps
             in, out      leave the gap, as you must on the next beat
THE MUSIC  It stops once everyone has moved on a secret beat from 3 to 10. Each
           rider is privately told 3 beats that are safe. Use yours to get into
           place for the risky ones.
THE DASH   The shortest dash is settled first, then the next, and so on. Ties
           go to whoever moved first. Each beat, the first mover becomes last.
TELLS      A rider who strays from the seats by choice looks unworried about
           that beat. Rivals will guess that it's safe, so you can bluff them.
THE MENU   "As things stand" leaves out the moves still to come on this beat.
           Type advice to see what a computer rider would do in your place.

=== Round 1: 6 riders, 5 animals ===
The organist whispers to you: "It won't stop on beats 4, 7 and 8."

--- Beat 1 ---

         1     2     3     4     5     6     7     8     9     10    11    12
next         camel                         tiger              lion
OUTER                          Tiger              Lion                   Camel
         C     .     .     .     .     .     .     .     .     .     E     D
rail   =============   ===============   ===============   ===============   ==
         .     @     .     .     .     A     .     .     B     .     .     .
INNER   Swan                                           Horse
next                      swan                                           horse

Order for moves and ties: You, Cleo, Ada, Esme, Bram, Dev
This beat is safe. Possible stops: 3 5 6 9 10
                   fewest steps to a seat
  move   to        beat 1   beat 2   beat 3   as things stand
  left   inner 1     0        0        0      you get the Swan
  right  inner 3     2        0        0      you get the Swan
Your move? (left, right, advice, help, quit)
> right
You step right to inner 3.
Cleo steps left to outer 12.
Ada crosses to outer 6.
Esme steps left to outer 10.
Bram crosses to outer 9.
Dev blocks gap 12.

--- Beat 2 ---
Cleo steps right to outer 1.
Ada crosses to inner 6.
Esme steps left to outer 9.
Bram steps left to outer 8.
Dev steps in to inner 12.

         1     2     3     4     5     6     7     8     9     10    11    12
next                     camel                         tiger              lion
OUTER        Camel                         Tiger              Lion
         C     .     .     .     .     .     .     B     E     .     .     .
rail   =============   ===============   ===============   ===============   ==
         .     .     @     .     .     A     .     .     .     .     .     D
INNER                     Swan                                           Horse
next               horse                    swan

Order for moves and ties: Cleo, Ada, Esme, Bram, Dev, You
This beat is safe. Possible stops: 3 5 6 9 10
                   fewest steps to a seat
  move   to        beat 2   beat 3   beat 4   as things stand
  left   inner 2     2        0        1      NO SEAT
  right  inner 4     0        0        0      you get the Swan
  cross  outer 3     1        0        1      NO SEAT
  block  gap 3       2        0        0      NO SEAT
Your move? (left, right, cross, block, advice, help, quit)
> left
You step left to inner 2.

--- Beat 3 ---
Ada steps left to inner 5, looking unworried about beat 5.
Esme steps left to outer 8.
Bram steps right to outer 9.
Dev crosses to outer 12.

         1     2     3     4     5     6     7     8     9     10    11    12
next          lion                   camel                         tiger
OUTER                    Camel                         Tiger              Lion
         C     .     .     .     .     .     .     E     B     .     .     D
rail   =============   ===============   ===============   ===============   ==
         .     @     .     .     A     .     .     .     .     .     .     .
INNER              Horse                    Swan
next                                 horse                    swan

Order for moves and ties: Ada, Esme, Bram, Dev, You, Cleo
This beat is RISKY. Possible stops: 3 5 6 9 10
Looking unworried: Ada about 5
                   fewest steps to a seat
  move   to        beat 3   beat 4   beat 5   as things stand
  left   inner 1     2        2        0      NO SEAT
  right  inner 3     0        1        0      you get the Horse
Your move? (left, right, advice, help, quit)
> left
You step left to inner 1, looking unworried about beat 3.
Cleo steps right to outer 2.

*** The music stops on beat 3! ***

         1     2     3     4     5     6     7     8     9     10    11    12
next          lion                   camel                         tiger
OUTER                    Camel                         Tiger              Lion
         .     C     .     .     .     .     .     E     B     .     .     D
rail   =============   ===============   ===============   ===============   ==
         @     .     .     .     A     .     .     .     .     .     .     .
INNER              Horse                    Swan
next                                 horse                    swan

Order for moves and ties: Ada, Esme, Bram, Dev, You, Cleo
  Bram hops straight onto the Tiger.
  Dev hops straight onto the Lion.
  Ada dashes 2 steps to the Horse, winning a tie with you and Cleo.
  Cleo dashes 2 steps to the Camel.
  Esme dashes 4 steps to the Swan.
You are left without a seat, and out of the game.
  Ada knew that beats 5, 7 and 10 were safe.
  Esme knew that beats 6, 9 and 10 were safe.
  Bram knew that beats 5, 7 and 10 were safe.
  Dev knew that beats 6, 7 and 8 were safe.
  You knew that beats 4, 7 and 8 were safe.
  Cleo knew that beats 4, 7 and 8 were safe.

Press Enter to watch round 2, or type quit.
> quit
You step off the carousel.
To ride this one again: --riders 6 --seed 1
