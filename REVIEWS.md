# Reviews

## 2027-01-07, of ef7de75
No bug was found. Two gaps are left for the owner.

### For the owner to decide
1. **`street` can list `thrifty` after it's lost.** The ticket says that it drops out once you've
   used more duets than Ada takes. NOTES.md departs from that to keep rule 9, and names both cases
   below. Either can have a player save duets for a star that's gone. In 200 random streets, it was
   seen in 188 of the 1,000 buildings.
   - *Where rule 9 needs it.* Start a street with `-s 5 -b 2002`, and type `a b`, `a c`, `a d`,
     `b c`, `b d`, `b e`, `c d`, `d e` and `street`. Ada takes 7, so by the ticket `thrifty` is
     gone. The line ends "8 duets so far. In reach: solved, unaided, thrifty.", and a win with no
     further duet earns only `solved` and `unaided`. The clash with rule 9 is real: building 1068
     gives the same eight delays, and there the star is earned.
   - *Where rule 9 doesn't.* With `-s 6 -b 59`, type `a c`, `a f`, `b c`, `b d`, `b e`, `b f`,
     `c d`, `c e`, `d e`, `e f` and `street`. A search of all 105 layouts finds that just one
     plumbing fits those delays, even with pipes of over 9 beats. Ada takes 9 there, so the notes do
     show that the star is lost. The line ends "10 duets so far. In reach: solved, unaided,
     thrifty.", though `help` says that it "stays there until your notes show it's lost". Notes that
     settle everything and still keep the star were rare: 10 of about 3,000 sets of one duet more
     than Ada's, at 5 to 7 showers.
2. **A run doesn't notice that its FILE was replaced or removed.** NOTES.md calls copying the file
   the player's own affair, but stars can be lost with no warning, as when a folder is synced while
   a terminal is left open.
   - Start `--street elm -s 3 -b 2`, and type `a b`. Move a copy that's at door 2, with 3 stars,
     over `elm`, and then type `a c`. The reply is as usual, and `elm` reopens at door 1, with 0
     stars.
   - Remove `elm` instead, and type `quit`. It says "Your place is kept." and exits with 0, and
     there's no file.
   - Remove `elm.lock` instead, and a second run gets in. The first run's next move wipes out the
     stars that the second one won.

### What was tried, in the built program
- 4,000 games of 3 to 26 showers that followed the hints, from the start or after random duets and
  edits. Each delay agreed with the pipes that `solve` drew, and nothing crashed. Every game with no
  random edits was won. The others were won too, or reached "Now join up".
- 200 whole streets, each beside a twin that was killed or quit and then reopened at random. Every
  reply was the same. Duets, stars, totals and next doors agreed with a separate model, through
  wrong checks, losses, renamed junctions and the largest building number. `thrifty` never dropped
  early, or came back.
- 200 kills during a stream of saves. Each street reopened, with every duet that had been shown.
- A file cut at each byte, with a bit flipped in each byte, and doubled. Each was refused and left
  as it was. Also links, folders, devices, odd and long names, a street named as another's lock,
  options that differ, and the program piped into itself.
- CR LF, tabs, a byte-order mark, bad UTF-8, junctions named as commands, and names of 100,000
  letters.
- 5,000 edits at 26 showers, which took 7 s to play and 2 s to reopen.

Not tried: file permissions, since the review ran as root, and a power cut.

## 2027-01-07, of 8bd231a
A second look, where the review above didn't go. No bug was found. Its two gaps are still open.

### For the owner to decide
1. **A hint isn't always what Ada's method does, and following it can lose `thrifty`.** `help` says
   "Ask Ada what she'd do next", and nothing warns that the two differ. Start a street with
   `-s 6 -b 2`, and do just what `hint` and `locate` say. The 11th duet is "Ada would listen to this
   next: duet Bo Finn", which her method never sings. The game ends "You used 13 of 13 duets. Ada's
   own method takes 12." and "Stars: solved." At the default size, the hints took more duets than
   Ada in 963 of buildings 1 to 9999, and fewer in 882. At 12 showers they took more in 155 of 499.
   No rule says that they must match.
2. **In a large building, `thrifty` can be listed long after it's lost.** This is the first gap
   above, which is much wider at 26 showers. With `-s 26 -b 1`, sing `a b` to `a z`, then `b c` to
   `b z`, and so on. Ada takes 77, but `street` lists `thrifty` until the 105th duet of 119, `e p`.
   In 4 of 127 games at 9 or 12 showers, it was still listed with no duets left.
3. **A hint can spend a duet on a delay that the notes settle.** NOTES.md allows it. After the ten
   duets given above for `-s 6 -b 59`, which only one plumbing fits, the hints ask for
   `duet Cleo Finn` before they place Ada and Finn.

### What was tried, in the built program
- Permissions, with root's right to override them dropped. A street that's read-only, finished or
  not, an unreadable one, and a read-only folder or lock were each refused with 1. A save keeps the
  file's mode, and syncs the file and its folder before the reply.
- 300 streets saved by the build before this ticket (241f66c), and then finished in this one. Each
  showed the new line, and the other replies were the same in both builds, as were single games.
- 400,000 random edits against a separate model of `pipe`, `tap`, `cut` and `undo`. Each picture was
  read back and had just the model's pipes, and the same edits were refused.
- Every sum and finding in `solve`'s story, in 1,000 buildings. In those, Ada's own duets in any
  order kept `thrifty`, and one more dropped it.
- Following the hints from the start, which won each of the 9,999 default buildings. Also from 4,000
  diagrams that were partly drawn or had one wrong length. No hint went round in a circle, or called
  a right pipe misplaced.
- A real terminal, with Ctrl-C, Ctrl-D, a hang-up and a suspended run. Six runs racing to make one
  new street, 300 times. No duet was lost.
- A lock that's a pipe, a folder or another program's file, a limit on file size, and a closed or
  full output. A hard link to a street becomes a separate copy once either is opened.
- `street`, `hint` and `locate` in 240 games of 9 to 26 showers, with duets in six orders. The
  slowest reply took 0.4 s. Ada's delays in one building showed no link to those in the next.

Not tried: a power cut, and a street shared by two users.
