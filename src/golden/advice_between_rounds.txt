$ --riders 3 --seed 26
MUSICAL CAROUSEL SEATS

There's one animal too few. Get a seat each time the music stops, and be the
last rider left.

THE RINGS  On each beat, outer animals go 2 places right and inner ones go 3,
           past you (@) and the other riders. Place 12 leads round to place 1.
YOUR MOVE  You must move on every beat. Type a word or its first letter:
             left, right  step one place along your ring
             cross        go to the other ring, by the gap at 3, 6, 9 or 12
             block        stand in that gap. Nobody else can use it, except in
                          the dash, when squeezing past costs 3 extra steps
             in, out      leave the gap, as you must on the next beat
THE MUSIC  It stops once everyone has moved on a secret beat from 3 to 10. Each
           rider is privately told 3 beats that are safe. Use yours to get into
           place for the risky ones.
THE DASH   The shortest dash is settled first, then the next, and so on. Ties
           go to whoever moved first. Each beat, the first mover becomes last.
TELLS      A rider who strays from the seats by choice looks unworried about
           that beat. Rivals will guess that it's safe, so you can bluff them.
THE MENU   "As things stand" leaves out the moves still to come on this beat.
           Type advice to see what a computer rider would do in your place.

=== Round 1: 3 riders, 2 animals ===
The organist whispers to you: "It won't stop on beats 8, 9 and 10."

--- Beat 1 ---
Ada steps left to inner 2.
Bram steps right to outer 5.

         1     2     3     4     5     6     7     8     9     10    11    12
next         camel
OUTER                                                                    Camel
         .     .     .     .     B     .     .     .     .     .     .     .
rail   =============   ===============   ===============   ===============   ==
         @     A     .     .     .     .     .     .     .     .     .     .
INNER              Horse
next                                 horse

Order for moves and ties: Ada, Bram, You
This beat is safe. Possible stops: 3 4 5 6 7
                   fewest steps to a seat
  move   to        beat 1   beat 2   beat 3   as things stand
  left   inner 12    1        2        1      you get the Camel
  right  inner 2     1        2        1      you get the Camel
Your move? (left, right, advice, help, quit)
> a
In your place, a computer rider would step left to inner 12.
Your move? (left, right, advice, help, quit)
> right
You step right to inner 2.

--- Beat 2 ---
Bram steps right to outer 6.

         1     2     3     4     5     6     7     8     9     10    11    12
next                     camel
OUTER        Camel
         .     .     .     .     .     B     .     .     .     .     .     .
rail   =============   ===============   ===============   ===============   ==
         .     @A    .     .     .     .     .     .     .     .     .     .
INNER                                Horse
next                                                   horse

Order for moves and ties: Bram, You, Ada
This beat is safe. Possible stops: 3 4 5 6 7
                   fewest steps to a seat
  move   to        beat 2   beat 3   beat 4   as things stand
  left   inner 1     4        3        1      NO SEAT
  right  inner 3     2        1        1      you get the Camel
Your move? (left, right, advice, help, quit)
> a
In your place, a computer rider would step left to inner 1.
Your move? (left, right, advice, help, quit)
> right
You step right to inner 3.
Ada steps left to inner 1, looking unworried about beat 3.

--- Beat 3 ---

         1     2     3     4     5     6     7     8     9     10    11    12
next                                 camel
OUTER                    Camel
         .     .     .     .     .     B     .     .     .     .     .     .
rail   =============   ===============   ===============   ===============   ==
         A     .     @     .     .     .     .     .     .     .     .     .
INNER                                                  Horse
next                                                                     horse

Order for moves and ties: You, Ada, Bram
This beat is RISKY. Possible stops: 3 4 5 6 7
Looking unworried: Ada about 3
                   fewest steps to a seat
  move   to        beat 3   beat 4   beat 5   as things stand
  left   inner 2     3        1        1      NO SEAT
  right  inner 4     3        2        1      NO SEAT
  cross  outer 3     1        2        0      you get the Camel
  block  gap 3       2        3        0      you get the Camel
Your move? (left, right, cross, block, advice, help, quit)
> a
In your place, a computer rider would step right to inner 4.
Your move? (left, right, cross, block, advice, help, quit)
> block
You block gap 3, looking unworried about beat 4.
Ada steps left to inner 12.
Bram steps left to outer 5.

--- Beat 4 ---
Ada blocks gap 12, looking unworried about beat 5.
Bram steps left to outer 4.

         1     2     3     4     5     6     7     8     9     10    11    12
next                                             camel
OUTER                                Camel
         .     .     .     B     .     .     .     .     .     .     .     .
rail   =============[@]===============   ===============   ===============[A]==
         .     .     .     .     .     .     .     .     .     .     .     .
INNER                                                                    Horse
next               horse

Order for moves and ties: Ada, Bram, You
This beat is RISKY. Possible stops: 4 5 6 7
Looking unworried: Ada about 5
                   fewest steps to a seat
  move   to        beat 4   beat 5   beat 6   as things stand
  in     inner 3     3        1        1      NO SEAT
  out    outer 3     3        0        2      NO SEAT
Your move? (in, out, advice, help, quit)
> a
In your place, a computer rider would step out to outer 3.
Your move? (in, out, advice, help, quit)
> in
You step in to inner 3.

*** The music stops on beat 4! ***

         1     2     3     4     5     6     7     8     9     10    11    12
next                                             camel
OUTER                                Camel
         .     .     .     B     .     .     .     .     .     .     .     .
rail   =============   ===============   ===============   ===============[A]==
         .     .     @     .     .     .     .     .     .     .     .     .
INNER                                                                    Horse
next               horse

Order for moves and ties: Ada, Bram, You
  Ada dashes 1 step to the Horse.
  Bram dashes 2 steps to the Camel.
You are left without a seat, and out of the game.
  Ada knew that beats 3, 5 and 10 were safe.
  Bram knew that beats 5, 6 and 7 were safe.
  You knew that beats 8, 9 and 10 were safe.

Press Enter to watch round 2, or type quit.
> advice

=== Round 2: 2 riders, 1 animal ===

--- Beat 1 ---
Ada steps left to inner 7.
Bram steps right to outer 1.

--- Beat 2 ---
Bram steps right to outer 2.
Ada steps left to inner 6.

--- Beat 3 ---
Ada blocks gap 6.
Bram steps right to outer 3.

*** The music stops on beat 3! ***

         1     2     3     4     5     6     7     8     9     10    11    12
next                           camel
OUTER              Camel
         .     .     B     .     .     .     .     .     .     .     .     .
rail   =============   ===============[A]===============   ===============   ==
         .     .     .     .     .     .     .     .     .     .     .     .
INNER
next

Order for moves and ties: Ada, Bram
  Bram hops straight onto the Camel.
Ada is left without a seat, and out of the game.
  Ada knew that beats 4, 6 and 8 were safe.
  Bram knew that beats 7, 8 and 10 were safe.

Bram wins, as the last rider left!
To ride this one again: --riders 3 --seed 26
