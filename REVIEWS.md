# Reviews

## 2027-01-09, after advice was added (bfcfbb7)
**No bug found.**

What I tried, on the built program:
- 3,000 whole games, for 2 to 6 riders and 1 to 6 people, checked from their text by a referee that I
  wrote apart from the project's. That's 8,970 rounds, with many blocks, ties, peeks and wrong answers.
  It checked the boards, moves, tells, menu rows, possible stops, dashes, reveals, winner, private
  screens and line widths. The stops were spread evenly over beats 3 to 10.
- Each game again from its replay line, without asking for advice, which gave the same game. All
  39,745 pieces of advice were legal. In 300 games, people who took computer riders' places and followed
  the advice made those riders' moves.
- A computer rider who moves last and is sure of the stop took a seat whenever it could (425 times).
- Options at and past their limits, names like Ada, Quit and Tiger, and answers in capitals or with
  tabs and CRs. Input that's closed, is a folder or is the game's own output, and a full output device.
  Asking for advice 100,000 times takes 5 s.
- Quit, Ctrl-D and Ctrl-C on a private screen, in a terminal.

For the owner to decide. These aren't bugs:
- **"Ada notices…" can give away something certain about her hints.** With `--riders 3 --seed 9` and
  `left` five times, Ada notices you on beat 5, when your only tell still to come is about beat 6. So
  she wasn't told that 6 is safe. About 70% of the notices that I saw were of this kind. NOTES.md names
  the leak. It favors people over computer riders.
- **Hints stay in the terminal.** Hiding is 100 empty lines, so scrolling back shows them, as README.md
  warns. Ctrl-C on a private screen hides nothing and prints no replay line. It ends the game, so that
  matters only if the group then replays a seed that they know.

## 2027-01-09, a second review of the same code (d1b7217)
**One bug found.**

### 1. Advice and computer riders give up a certain seat, knowing that the music stops now
- **Input:** `--riders 5 --seed 418`, then `left left block out left right right advice`, one to a line.
  It's beat 8, and the turn says "The music WILL stop on this beat." You're on outer 7, and the Swan is
  on outer 6.
- **The right answer:** step left, onto the Swan. That's a dash of 0 steps, and only Ada, who has
  already moved elsewhere, is ahead of you for ties. No later beat is left to plan or bluff for, so
  `right` has nothing to gain.
- **What it did:** "In your place, a computer rider would step right to outer 8." Type `right`, and
  you're "left without a seat, and out of the game". Type `left`, and you get the Swan.
- **Computer riders do it too.** With `--riders 5 --seed 1` and `left` ten times, Dev is on outer 3 on
  beat 10, the last there can be. The Swan is on outer 4, and would be his whatever anyone did. He steps
  left to outer 2, and is out.
- **How often:** of 8,778 pieces of advice on a certain stop, 133 passed up a seat that nobody could
  have taken, and 89 of those put the asker out. In 10,000 other games, computer riders did so on 251
  of 16,610 such moves, and went out on 133.
- **Why I count it:** the advice is the computer's own move, as the ticket requires, and no written
  rule says how good that must be. But advice is there to show a newcomer a better move, and here it
  walks them away from the animal beside them and out of the game. I can't see an owner wanting that.

### What else I tried, with nothing wrong
- The given cases, byte for byte (turns.jsonl replaces five of the examples), and README.md's game.
- Rule 8, against a scratch build that deals the people different hints. In 1,000 games of random
  answers, all 3,160 shared rounds were the same outside the private screens and the reveal.
- 20,000 seeds: the stop can't be guessed from the order, the Camel's place, the seed's last digit, the
  previous seed or the previous round, and a hand favors none of the beats that it leaves open.
- Following the advice wins 52% of two-rider games and 22% of five-rider ones. Random moves win 17%
  and 2%.
- In a terminal: the resize, stop and continue signals, a hangup, Ctrl-D in the middle of a line, a
  held Enter key, and non-blocking input and output. Also some 40 odd command lines.

### For the owner to decide. These aren't bugs
- **Hiding doesn't clear a very tall terminal.** At 104 rows or more, the last person's hints are still
  on the screen when the next is asked to type show, with no scrolling back.
- **"You get the Swan" is no promise unless you move last.** For a player who goes by the menu, it was
  wrong in 16% of such dashes with five riders, and 28% with two. The rules do warn of this.
