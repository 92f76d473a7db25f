# Reviews

## 2027-01-09, of 8d2f6d3

### What was tried
All of this was in the built program, on a terminal, unless it says otherwise.

- 260 keys in each of 160 houses, 40 of each size: steps, `u`, `f`, `r`, tips, the book, and killing the program and coming back. After every key the map and the ledger were compared with a model written for this review, and tips with its own search. They always agreed.
- Building cottages and villas 1 to 99,999, and manors and follies 1 to 30,000, through a small caller. None panicked.
- 36,000 random keys on screens from 1 by 1 to 300 by 90, resizing, pasting, SIGHUP, SIGTERM, odd and extreme arguments, and piping the program into itself.
- A house's file cut short, replaced during play, locked, or swapped for a link or a pipe. The folder removed during play, reached through a link, or open to others. Odd values of `HOME` and `XDG_STATE_HOME`. Two windows saving in one house at once, and forgetting from a long book.

Nothing was wrong in the puzzle itself. Both bugs are in how houses are kept, and both take unusual circumstances.

### Bug 1: a kept house is overwritten if its folder couldn't be read when it was opened
**Input.**
1. In `villa 13`, close the help and press `klluuufff`. That's step 3, with "Vault → Workshop" traced. Quit.
2. Put the `odometer-house` folder out of reach: move it away, and leave a link to a place that isn't there yet, as with a drive that isn't mounted.
3. Start `villa 13`, close the help and press `k`. "Not saved" shows.
4. With the game still open, mend that, by moving the folder to where the link points. Press `u`.

**The right answer.** The first visit survives, either taken up again or set aside, and the player is told that it couldn't be read. NOTES.md says of a kept house that can't be read: "Opening it by number sets it aside, starts afresh and says so." The rule for two windows doesn't cover this, since the visit was kept before this window opened.

**What it did.** The house opened as a new one, with no "Your last visit couldn't be read." At step 4 "Not saved" went away, and the new visit replaced the kept one. There's no `villa-13.damaged-1`, and the next start is at step 0 with no link. So doing what the warning calls for is what loses the trail and the clues.

It's the same with a plain file in the folder's place. In a test on a fake disk, it's also the same with the folder at mode 000 and then 700.

### Bug 2: with two windows open after the clock is set back, a start returns to the wrong house
**Input.**
1. Keep any house while the clock is an hour fast, and set the clock right. (The review stood in for this with one call of `shelf.save` for an hour ahead, as keeper.tests does.)
2. Open `villa 13` in one window and `cottage 1` in another.
3. Walk `lhl` in the cottage. A second later, walk `k` in the villa. Quit both.
4. Start with no arguments, and press `v`.

**The right answer.** It starts in villa 13, which is first in the book. README.md says that a start returns to "the house that you last opened or changed", and NOTES.md that the book lists the latest first "even if the clock has been set back since".

**What it did.** It started in cottage 1, and the book had cottage 1 above villa 13. Nothing is lost.

### For the owner to decide
These all follow NOTES.md or README.md, but could hurt a player.

- **One step in an idle window wipes out what was learned in another.** Open `villa 13` twice, trace the Vault's shaft in one window and close it, and press `k` in the other. The trail and the link are gone, without a word. Only a best survives.
- **`n` drops unsaved steps without asking, even once the disk works again.** Win `cottage 1` while "Not saved" shows, mend the folder, and press `n`, as the ending invites, and `1`. The house is back at its last saved step, and the best is gone.
- **A start with no arguments says nothing if the latest house is damaged.** It opens the one before, and the damaged one is missing from the book. Only opening it by number says why, and a player may not remember a random number.
- **A house's file that's a link counts as damaged,** though what it points to is sound. The link is set aside, and the house starts afresh. A link to the whole folder works.
- **In a folly, tips are little help off the inventor's tour.** One step off it from the start, 30 of 33 follies answered "I can't see a way from there. Wind back, and ask again." The slowest of those searches took under 0.1 s.

## 2027-01-09, second review, of d666980

The code hasn't changed since the review above, so its two bugs are still open. This one looked where that one didn't.

### What was tried
All of this was in the built program, most of it in tmux.

- A failed save together with a second window, the book, forgetting and quitting.
- Three windows sharing one folder, with 90,000 random keys that included the book, forgetting and new houses. The screen's library survives a panic, so standard error was read too. There was no panic, and no file was set aside.
- Killing the program 200 times while it saved steps, a limit of 0 on the size of files, and folders above that others can write to. No stray file was left.
- A house kept by the program as built at d728e09, before there was an `f`, and opened by today's.
- Ctrl-Z and `fg`, Ctrl-C, closing the terminal with SIGHUP ignored, `NO_COLOR`, other values of `TERM`, and 30 odd keys and escape sequences. An idle game used no processor time.
- Every sheet at 80 by 24 and 40 by 14, a folly's five pages against its ending, paging through a book of 70 houses, the timing of a one-shaft ripple, and the keys of the ticket's cases 1 to 6.

Again nothing was wrong in the puzzle. Both new bugs need a folder that's out of reach for a while.

### Bug 3: choosing a house in the book overwrites another window's later play with an older, unsaved step
**Input.**
1. In window A, start `villa 13`, close the help and press `k`.
2. Make saving fail: move the `odometer-house` folder away, and put a plain file in its place. Press `l` in A, which shows step 2 and "Not saved". Put the folder back.
3. In window B, start `villa 13`, press `lluuufff` and quit. That's saved at step 3, with "Vault → Workshop" traced.
4. In A, press `v`. The book says "villa 13  step 3". Press Enter.

**The right answer.** A is at step 3 with the link, as the book said, and as it is if no save failed. NOTES.md says: "Of two windows in one house, the later change wins whole … Opening a house isn't a change." B's change is the later one. NOTES.md also has an unsaved change tried again on choosing its house, but doesn't let that beat a later change.

**What it did.** A stayed at its own step 2, with no link, and wrote that over B's visit without a word. The next start is at step 2, and nothing is set aside. So B's trail and clues are lost, though no step was taken after them. In the same trial in `cottage 1`, B's best survived.

### Bug 4: forgetting seems to work while the folder is out of reach, and the house comes back
This has the same setting as bug 1, and nothing is lost.

**Input.**
1. In `villa 13`, close the help and press `k` and `v`.
2. Move the folder away, and leave a link to a place that isn't there yet.
3. Press `x` and `y`, and quit. Move the folder to where the link points, and start with no arguments.

**The right answer.** The house is forgotten, or the player is told that it wasn't. NOTES.md has "Not saved" show "from a failure to save, open or forget".

**What it did.** It said "The book is empty." and started the house afresh, with no "Not saved". The next start was back in villa 13 at step 1.

### For the owner to decide
- **In a small window, a notebook falls open at the old pages.** At 40 by 14 in `folly 1`, the third notebook shows one line of the new page, and the fifth shows the very same screen, with none of it. Only a scroll bar hints at more. Page Down scrolls, but the screen never names it, and the arrows and `j` don't scroll the help.
- **The help's cyan room can be read the wrong way round.** It says "a room whose shaft you've traced, shown as it is now". After tracing what the ticket calls "the Vault's shaft", it's the Workshop that's kept up to date, and the Vault is faded. The help doesn't explain `→?` either.
- **`q` drops an unsaved win, as `n` does.** If the step into the attic wasn't saved, `q` neither asks nor tries again, even once the disk works. The next start has no best.
