$ --riders 2 --seed 7 --people Mia,Tom
MUSICAL CAROUSEL SEATS

There's one animal too few. Get a seat each time the music stops, and be the
last rider left.

THE RINGS  On each beat, outer animals go 2 places right and inner ones go 3,
           past you and the other riders. Place 12 leads round to place 1.
YOUR MOVE  You must move on every beat. Type a word or its first letter:
             left, right  step one place along your ring
             cross        go to the other ring, by the gap at 3, 6, 9 or 12
             block        stand in that gap. Nobody else can use it, except in
                          the dash, when squeezing past costs 3 extra steps
             in, out      leave the gap, as you must on the next beat
THE MUSIC  It stops once everyone has moved on a secret beat from 3 to 10. Each
           rider is privately told 3 beats that are safe. Use yours to get into
           place for the risky ones.
THE DASH   The shortest dash is settled first, then the next, and so on. Ties
           go to whoever moved first. Each beat, the first mover becomes last.
TELLS      A rider who strays from the seats by choice looks unworried about
           that beat. Rivals will guess that it's safe, so you can bluff them.
THE MENU   "As things stand" leaves out the moves still to come on this beat.
           Type advice to see what a computer rider would do in your place.
SHARING    The board shows each rider's initial. Look away from other people's
           hints. On your turn, type peek to see your own again.

=== Round 1: 2 riders, 1 animal ===
Everyone but Mia, look away. Mia, type show.
> help
There's one animal too few. Get a seat each time the music stops, and be the
last rider left.

THE RINGS  On each beat, outer animals go 2 places right and inner ones go 3,
           past you and the other riders. Place 12 leads round to place 1.
YOUR MOVE  You must move on every beat. Type a word or its first letter:
             left, right  step one place along your ring
             cross        go to the other ring, by the gap at 3, 6, 9 or 12
             block        stand in that gap. Nobody else can use it, except in
                          the dash, when squeezing past costs 3 extra steps
             in, out      leave the gap, as you must on the next beat
THE MUSIC  It stops once everyone has moved on a secret beat from 3 to 10. Each
           rider is privately told 3 beats that are safe. Use yours to get into
           place for the risky ones.
THE DASH   The shortest dash is settled first, then the next, and so on. Ties
           go to whoever moved first. Each beat, the first mover becomes last.
TELLS      A rider who strays from the seats by choice looks unworried about
           that beat. Rivals will guess that it's safe, so you can bluff them.
THE MENU   "As things stand" leaves out the moves still to come on this beat.
           Type advice to see what a computer rider would do in your place.
SHARING    The board shows each rider's initial. Look away from other people's
           hints. On your turn, type peek to see your own again.

Everyone but Mia, look away. Mia, type show.
> show
The organist whispers to you: "It won't stop on beats 4, 6 and 7."
Press Enter to hide this.
> help
There's one animal too few. Get a seat each time the music stops, and be the
last rider left.

THE RINGS  On each beat, outer animals go 2 places right and inner ones go 3,
           past you and the other riders. Place 12 leads round to place 1.
YOUR MOVE  You must move on every beat. Type a word or its first letter:
             left, right  step one place along your ring
             cross        go to the other ring, by the gap at 3, 6, 9 or 12
             block        stand in that gap. Nobody else can use it, except in
                          the dash, when squeezing past costs 3 extra steps
             in, out      leave the gap, as you must on the next beat
THE MUSIC  It stops once everyone has moved on a secret beat from 3 to 10. Each
           rider is privately told 3 beats that are safe. Use yours to get into
           place for the risky ones.
THE DASH   The shortest dash is settled first, then the next, and so on. Ties
           go to whoever moved first. Each beat, the first mover becomes last.
TELLS      A rider who strays from the seats by choice looks unworried about
           that beat. Rivals will guess that it's safe, so you can bluff them.
THE MENU   "As things stand" leaves out the moves still to come on this beat.
           Type advice to see what a computer rider would do in your place.
SHARING    The board shows each rider's initial. Look away from other people's
           hints. On your turn, type peek to see your own again.

Press Enter to hide this.
>
[100 empty lines]
Everyone but Tom, look away. Tom, type show.
> show
The organist whispers to you: "It won't stop on beats 7, 9 and 10."
Press Enter to hide this.
> quit
[100 empty lines]
You step off the carousel.
To ride this one again: --riders 2 --seed 7 --people Mia,Tom
