# Notes

## Open questions about the spec
None.

## Rules that must always hold
1. Leaving a room turns it one quarter turn clockwise, and no room turns for any other reason than that or its shaft.
2. A room passes on exactly one quarter turn for each full revolution.
3. The shafts never form a loop, so every ripple ends.
4. I only ever walk through two doors that meet, and winding a step back puts the house exactly as it was.
5. Every house can be finished, and only by a ripple that runs the whole length of the attic's shafts.
6. The map shows a room as I last saw it, unless I've established the link that drives it. Then it shows a room that I've seen as it is now.
7. The map never tells me of a link that isn't there, and establishes one just when that shaft's clues and the other established links leave one suspect. A list of suspects always has the true room, and never one that the established links rule out. Nothing that I couldn't have known goes into it, and the room that I'm standing in is never marked `?`, though the shaft that leaves it may be marked `→?`.
8. Every house leaves me something to set up: no room between the long ripple's first and the stair starts at three, and I can't reach the attic without coming back to some room.
9. What the notebooks and the tips tell me is true of the house.
10. Only the notebooks and the ending give away the hidden order of the rooms.
11. Once I've held every notebook of a house, together or not, I can read all of its pages.
12. `f` only takes a step that I've taken before from that very position, and `u` and then `f` puts the house and my trail exactly as they were.
13. Coming back to a house is as if I'd never left: I know no more and no less, and every later key does what it would have done.
14. A best is a walk that I really made, and never gets worse unless I forget the house. While the disk works, `q`, `n` and the book lose no best unless I forget its house.
15. Playing or forgetting one house never changes what's kept of another.
16. A kept visit is never replaced by earlier play, or by a window that opened the house later without reading it.
17. From 40 by 14 up, a page that falls open is on the screen, whole.

## Other rules

### The house
- A revolution is complete when a room's dial passes its zero mark. Rooms start part of the way round, so a first revolution may take fewer than four turns.
- A room drives at most one other, and is driven by at most one. Some shafts have nothing to do with the attic.
- The room that was left turns after the player is through the door, so its ripple can turn the room that they've entered.
- The game ends in the attic, though winding back still works.

### What the player learns
- The player sees their own room, the one that they've just left, any room through two doors that meet, even the locked attic, and the rooms that winding back or a restart takes them back through. The stair and the attic are seen from the start, and so are all the rooms' names.
- The player's own doors are always marked as open or shut, even if the room beyond is drawn as it was earlier.
- A rumble gives a compass direction, and is far off if it's more than two steps away. A traced shaft's rumble names its room.
- A rumble is a clue only if the player knows which room set it off: the one that they left, or one that established links lead to from there. If such a room comes full circle in silence, it's marked as driving nothing, but only if it has been seen, since otherwise the player doesn't know its dial.
- A shaft's suspects are narrowed in three ways, in this order, and no other deductions are made. First come the rumbles. Then entering a suspect, by a step, an undo or a restart that passes through it, settles whether it's the one. Last, a suspect is struck off if an established link from another room drives it, or if established links lead from it to the shaft's own room. A link that's established that way may strike off more, until nothing changes, but doesn't make clues of the same step's later rumbles.
- Each different notebook opens the next unread page, the first time that it's picked up. The pages come in a fixed order, whichever is found first.
- A tip starts a shortest way up if a search of 100,000 positions finds one. If the search gives up, it follows the tour that the house was built around, or says to wind back toward it.

### The screen and the keys
- The words tell of each new link, after a step, an undo or a restart. The step into the attic tells the ending instead.
- If the words would take more than three lines, they're shortened. Every rumble is still given, and several new links are counted and not named.
- The ledger has the steps ahead just above the notebooks. If it has no room to name every shaft's suspects, it counts them.
- The line of keys is one row at 80 columns. Where it wraps, each key stays on the same row as its word.
- `b` opens the notebooks at the first page. The keys that scroll the notebooks or the help are named just when they don't fit, and stay in view.
- `r` asks only if there's a step on the trail, and says how many would be wound back. At its question, or at that of `x`, `q` quits, and `n`, Escape, Enter or Space closes it and changes nothing. Other keys but `y` do nothing.
- Steps that `u` or `r` winds back go in front of any that are already ahead, in the order that they were walked. `f` takes the first just as its arrow would, and a refused step, a tip or a page drops none. With none ahead, `f` says "There's no step to take again.", with the usual warning to a player who is shut in, and in the attic it does nothing.

### Kept houses
- A change is a step, an undo or a restart that alters the trail, and it's saved before it's drawn. Nothing else is one, not even opening a house.
- A house that was kept before there was an `f` has no steps ahead.
- Returning opens no help or page, and replays no ripple. The words name the player's room, or in the attic are the ending.
- A size alone, `n`, or a start with nothing kept picks a number that has no file, not even a damaged one.
- The book lists the latest opened or changed first, in any window, even if the clock has been set back since. It doesn't follow another window while it's open.
- After `x`, the selection stays where it was. Forgetting the house that the player is in starts it afresh, and it isn't kept again until a step. Forgetting fails if the whole folder is missing.
- "Not saved" shows, over a sheet too, from a failure to save, open or forget until a save works. With nowhere to save, it shows from the start.
- A kept house that's damaged, can't be read or doesn't fit its house is passed over by the book, and by a start with no arguments. Damage that a save or `x` comes upon is set aside without a word.
- A window that saves takes on the kept best, if that's lower. A change after another window forgot the house keeps it again, whole.
- A save sets aside a visit that this window hasn't read, unless the house was first kept after the window last opened or saved it. That holds even if another window has opened or continued the visit since.
- "Your last visit couldn't be read." comes before the usual words until the player tries a step, an undo, a redo or a restart, asks for a tip, or leaves or forgets the house. If it's about damage that was found on opening, an undo leaves it. If leaving sets a visit aside, it shows in the next house, and after `q` nothing says so.
- An unsaved change is tried again on `q`, on choosing a size after `n`, and on choosing any house in the book, but not on a signal. It counts from when it was made, in the book too. If another window has changed or forgotten the house since this one last opened or saved it, that window wins, and nothing is set aside. The lower best then survives unless the house was forgotten, even if it has been kept again since.
