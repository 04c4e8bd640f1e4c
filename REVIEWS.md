# Reviews

## 2027-01-09, after advice was added (bfcfbb7)
**No bug found.**

What I tried, on the built program:
- 3,000 whole games, for 2 to 6 riders and 1 to 6 people, checked from their text by a referee that I
  wrote apart from the project's. That's 8,970 rounds, with many blocks, ties, peeks and wrong answers.
  It checked the boards, moves, tells, menu rows, possible stops, dashes, reveals, winner, private
  screens and line widths. The stops were spread evenly over beats 3 to 10.
- Each game again from its replay line, without asking for advice, which gave the same game. All
  39,745 pieces of advice were legal. In 300 games, people who took computer riders' places and followed
  the advice made those riders' moves.
- A computer rider who moves last and is sure of the stop took a seat whenever it could (425 times).
- Options at and past their limits, names like Ada, Quit and Tiger, and answers in capitals or with
  tabs and CRs. Input that's closed, is a folder or is the game's own output, and a full output device.
  Asking for advice 100,000 times takes 5 s.
- Quit, Ctrl-D and Ctrl-C on a private screen, in a terminal.

For the owner to decide. These aren't bugs:
- **"Ada notices…" can give away something certain about her hints.** With `--riders 3 --seed 9` and
  `left` five times, Ada notices you on beat 5, when your only tell still to come is about beat 6. So
  she wasn't told that 6 is safe. About 70% of the notices that I saw were of this kind. NOTES.md names
  the leak. It favors people over computer riders.
- **Hints stay in the terminal.** Hiding is 100 empty lines, so scrolling back shows them, as README.md
  warns. Ctrl-C on a private screen hides nothing and prints no replay line. It ends the game, so that
  matters only if the group then replays a seed that they know.
