$ --riders 6 --seed 2 --people Caroline,Benjamin,Fiorella,Geoffrey,Quentina,Winifred
MUSICAL CAROUSEL SEATS

There's one animal too few. Get a seat each time the music stops, and be the
last rider left.

THE RINGS  On each beat, outer animals go 2 places right and inner ones go 3,
           past you and the other riders. Place 12 leads round to place 1.
YOUR MOVE  You must move on every beat. Type a word or its first letter:
             left, right  step one place along your ring
             cross        go to the other ring, by the gap at 3, 6, 9 or 12
             block        stand in that gap. Nobody else can use it, except in
                          the dash, when squeezing past costs 3 extra steps
             in, out      leave the gap, as you must on the next beat
THE MUSIC  It stops once everyone has moved on a secret beat from 3 to 10. Each
           rider is privately told 3 beats that are safe. Use yours to get into
           place for the risky ones.
THE DASH   The shortest dash is settled first, then the next, and so on. Ties
           go to whoever moved first. Each beat, the first mover becomes last.
TELLS      A rider who strays from the seats by choice looks unworried about
           that beat. Rivals will guess that it's safe, so you can bluff them.
THE MENU   "As things stand" leaves out the moves still to come on this beat.
           Type advice to see what a computer rider would do in your place.
SHARING    The board shows each rider's initial. Look away from other people's
           hints. On your turn, type peek to see your own again.

=== Round 1: 6 riders, 5 animals ===
Everyone but Caroline, look away. Caroline, type show.
> show
The organist whispers to you: "It won't stop on beats 3, 5 and 7."
Press Enter to hide this.
>
[100 empty lines]
Everyone but Benjamin, look away. Benjamin, type show.
> show
The organist whispers to you: "It won't stop on beats 4, 8 and 9."
Press Enter to hide this.
>
[100 empty lines]
Everyone but Fiorella, look away. Fiorella, type show.
> show
The organist whispers to you: "It won't stop on beats 4, 5 and 7."
Press Enter to hide this.
>
[100 empty lines]
Everyone but Geoffrey, look away. Geoffrey, type show.
> show
The organist whispers to you: "It won't stop on beats 5, 7 and 10."
Press Enter to hide this.
>
[100 empty lines]
Everyone but Quentina, look away. Quentina, type show.
> show
The organist whispers to you: "It won't stop on beats 4, 5 and 8."
Press Enter to hide this.
>
[100 empty lines]
Everyone but Winifred, look away. Winifred, type show.
> show
The organist whispers to you: "It won't stop on beats 5, 8 and 9."
Press Enter to hide this.
>
[100 empty lines]

--- Beat 1 ---

         1     2     3     4     5     6     7     8     9     10    11    12
next         horse                    swan
OUTER                     Swan                                           Horse
         .     .     Q     .     F     .     .     .     .     G     .     .
rail   =============   ===============   ===============   ===============   ==
         .     W     .     .     .     .     .     .     B     .     C     .
INNER         Lion                                     Camel Tiger
next   tiger                    lion                                     camel

Order for moves and ties: Quentina, Benjamin, Fiorella, Winifred, Geoffrey,
    Caroline
                   fewest steps to a seat
  move   to        beat 1   beat 2   beat 3   as things stand
  left   outer 2     2        1        0      you get the Horse
  right  outer 4     0        1        0      you get the Swan
  cross  inner 3     1        1        0      NO SEAT
  block  gap 3       2        1        0      NO SEAT
Quentina, your move? (left, right, cross, block, peek, advice, help, quit)
> quit
You step off the carousel.
To ride this one again: --riders 6 --seed 2 --people Caroline,Benjamin,Fiorella,Geoffrey,Quentina,Winifred
