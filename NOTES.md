# Notes

## Open questions about the spec
- **Do the rings carry the riders too?** Here they carry only the animals, faster than anyone walks.
  If riders were carried, they could hover by one animal all round, and hints would be worth little.
- **What is a gap?** Here it's an opening in a rail between the rings, and the only way across. You
  block one by stepping into it, and must step out on the next beat, so it isn't standing still.
- **How many people play?** One, against computer riders, since a shared screen can't keep hints
  private.

## Rules that must always hold
1. An animal seats one rider, and nobody takes two animals.
2. The shortest dashes are settled first, and ties go by the order that I was shown.
3. Exactly one rider leaves each round, until one remains.
4. The stopping beat is fixed before the round, and nothing that anyone does can change it.
5. Every hint is true: the music never stops on a beat that I was told is safe.
6. Nobody stands still, and nobody is ever left without a move.
7. Computer riders don't cheat: they know only their own hints and what everyone can see.
