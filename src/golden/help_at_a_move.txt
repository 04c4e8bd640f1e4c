$ --riders 2 --seed 7
MUSICAL CAROUSEL SEATS

There's one animal too few. Get a seat each time the music stops, and be the
last rider left.

THE RINGS  On each beat, outer animals go 2 places right and inner ones go 3,
           past you (@) and the other riders. Place 12 leads round to place 1.
YOUR MOVE  You must move on every beat. Type a word or its first letter:
             left, right  step one place along your ring
             cross        go to the other ring, by the gap at 3, 6, 9 or 12
             block        stand in that gap. Nobody else can use it, except in
                          the dash, when squeezing past costs 3 extra steps
             in, out      leave the gap, as you must on the next beat
THE MUSIC  It stops once everyone has moved on a secret beat from 3 to 10. Each
           rider is privately told 3 beats that are safe. Use yours to get into
           place for the risky ones.
THE DASH   The shortest dash is settled first, then the next, and so on. Ties
           go to whoever moved first. Each beat, the first mover becomes last.
TELLS      A rider who strays from the seats by choice looks unworried about
           that beat. Rivals will guess that it's safe, so you can bluff them.
THE MENU   "As things stand" leaves out the moves still to come on this beat.
           Type advice to see what a computer rider would do in your place.

=== Round 1: 2 riders, 1 animal ===
The organist whispers to you: "It won't stop on beats 4, 6 and 7."

--- Beat 1 ---

         1     2     3     4     5     6     7     8     9     10    11    12
next
OUTER
         .     .     .     .     .     .     .     .     .     .     A     .
rail   =============   ===============   ===============   ===============   ==
         .     .     .     @     .     .     .     .     .     .     .     .
INNER                                                                    Camel
next               camel

Order for moves and ties: You, Ada
This beat is safe. Possible stops: 3 5 8 9 10
                   fewest steps to a seat
  move   to        beat 1   beat 2   beat 3   as things stand
  left   inner 3     3        1        1      NO SEAT
  right  inner 5     5        1        1      NO SEAT
Your move? (left, right, advice, help, quit)
> help
There's one animal too few. Get a seat each time the music stops, and be the
last rider left.

THE RINGS  On each beat, outer animals go 2 places right and inner ones go 3,
           past you (@) and the other riders. Place 12 leads round to place 1.
YOUR MOVE  You must move on every beat. Type a word or its first letter:
             left, right  step one place along your ring
             cross        go to the other ring, by the gap at 3, 6, 9 or 12
             block        stand in that gap. Nobody else can use it, except in
                          the dash, when squeezing past costs 3 extra steps
             in, out      leave the gap, as you must on the next beat
THE MUSIC  It stops once everyone has moved on a secret beat from 3 to 10. Each
           rider is privately told 3 beats that are safe. Use yours to get into
           place for the risky ones.
THE DASH   The shortest dash is settled first, then the next, and so on. Ties
           go to whoever moved first. Each beat, the first mover becomes last.
TELLS      A rider who strays from the seats by choice looks unworried about
           that beat. Rivals will guess that it's safe, so you can bluff them.
THE MENU   "As things stand" leaves out the moves still to come on this beat.
           Type advice to see what a computer rider would do in your place.

Your move? (left, right, advice, help, quit)
> right
You step right to inner 5.
Ada steps left to outer 10.

--- Beat 2 ---
Ada steps left to outer 9.

         1     2     3     4     5     6     7     8     9     10    11    12
next
OUTER
         .     .     .     .     .     .     .     .     A     .     .     .
rail   =============   ===============   ===============   ===============   ==
         .     .     .     .     @     .     .     .     .     .     .     .
INNER              Camel
next                                 camel

Order for moves and ties: Ada, You
This beat is safe. Possible stops: 3 5 8 9 10
                   fewest steps to a seat
  move   to        beat 2   beat 3   beat 4   as things stand
  left   inner 4     1        1        3      you get the Camel
  right  inner 6     3        1        1      you get the Camel
Your move? (left, right, advice, help, quit)
> left
You step left to inner 4, looking unworried about beat 4.

--- Beat 3 ---

         1     2     3     4     5     6     7     8     9     10    11    12
next
OUTER
         .     .     .     .     .     .     .     .     A     .     .     .
rail   =============   ===============   ===============   ===============   ==
         .     .     .     @     .     .     .     .     .     .     .     .
INNER                                Camel
next                                                   camel

Order for moves and ties: You, Ada
This beat is RISKY. Possible stops: 3 5 8 9 10
                   fewest steps to a seat
  move   to        beat 3   beat 4   beat 5   as things stand
  left   inner 3     3        5        1      you get the Camel
  right  inner 5     1        3        3      you get the Camel
Your move? (left, right, advice, help, quit)
> left
You step left to inner 3.
Ada crosses to inner 9.

*** The music stops on beat 3! ***

         1     2     3     4     5     6     7     8     9     10    11    12
next
OUTER
         .     .     .     .     .     .     .     .     .     .     .     .
rail   =============   ===============   ===============   ===============   ==
         .     .     @     .     .     .     .     .     A     .     .     .
INNER                                Camel
next                                                   camel

Order for moves and ties: You, Ada
  You dash 3 steps to the Camel, winning a tie with Ada.
Ada is left without a seat, and out of the game.
  You knew that beats 4, 6 and 7 were safe.
  Ada knew that beats 7, 9 and 10 were safe.

You win, as the last rider left!
To ride this one again: --riders 2 --seed 7
