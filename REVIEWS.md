# Reviews

## 2027-01-07, of ef7de75
No bug was found. Two gaps are left for the owner.

### For the owner to decide
1. **`street` can list `thrifty` after it's lost.** The ticket says that it drops out once you've
   used more duets than Ada takes. NOTES.md departs from that to keep rule 9, and names both cases
   below. Either can have a player save duets for a star that's gone. In 200 random streets, it was
   seen in 188 of the 1,000 buildings.
   - *Where rule 9 needs it.* Start a street with `-s 5 -b 2002`, and type `a b`, `a c`, `a d`,
     `b c`, `b d`, `b e`, `c d`, `d e` and `street`. Ada takes 7, so by the ticket `thrifty` is
     gone. The line ends "8 duets so far. In reach: solved, unaided, thrifty.", and a win with no
     further duet earns only `solved` and `unaided`. The clash with rule 9 is real: building 1068
     gives the same eight delays, and there the star is earned.
   - *Where rule 9 doesn't.* With `-s 6 -b 59`, type `a c`, `a f`, `b c`, `b d`, `b e`, `b f`,
     `c d`, `c e`, `d e`, `e f` and `street`. A search of all 105 layouts finds that just one
     plumbing fits those delays, even with pipes of over 9 beats. Ada takes 9 there, so the notes do
     show that the star is lost. The line ends "10 duets so far. In reach: solved, unaided,
     thrifty.", though `help` says that it "stays there until your notes show it's lost". Notes that
     settle everything and still keep the star were rare: 10 of about 3,000 sets of one duet more
     than Ada's, at 5 to 7 showers.
2. **A run doesn't notice that its FILE was replaced or removed.** NOTES.md calls copying the file
   the player's own affair, but stars can be lost with no warning, as when a folder is synced while
   a terminal is left open.
   - Start `--street elm -s 3 -b 2`, and type `a b`. Move a copy that's at door 2, with 3 stars,
     over `elm`, and then type `a c`. The reply is as usual, and `elm` reopens at door 1, with 0
     stars.
   - Remove `elm` instead, and type `quit`. It says "Your place is kept." and exits with 0, and
     there's no file.
   - Remove `elm.lock` instead, and a second run gets in. The first run's next move wipes out the
     stars that the second one won.

### What was tried, in the built program
- 4,000 games of 3 to 26 showers that followed the hints, from the start or after random duets and
  edits. Each delay agreed with the pipes that `solve` drew, and nothing crashed. Every game with no
  random edits was won. The others were won too, or reached "Now join up".
- 200 whole streets, each beside a twin that was killed or quit and then reopened at random. Every
  reply was the same. Duets, stars, totals and next doors agreed with a separate model, through
  wrong checks, losses, renamed junctions and the largest building number. `thrifty` never dropped
  early, or came back.
- 200 kills during a stream of saves. Each street reopened, with every duet that had been shown.
- A file cut at each byte, with a bit flipped in each byte, and doubled. Each was refused and left
  as it was. Also links, folders, devices, odd and long names, a street named as another's lock,
  options that differ, and the program piped into itself.
- CR LF, tabs, a byte-order mark, bad UTF-8, junctions named as commands, and names of 100,000
  letters.
- 5,000 edits at 26 showers, which took 7 s to play and 2 s to reopen.

Not tried: file permissions, since the review ran as root, and a power cut.
