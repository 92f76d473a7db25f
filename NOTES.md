# Notes

## Open questions about the spec
None.

## Rules that must always hold
1. Leaving a room turns it one quarter turn clockwise, and no room turns for any other reason than that or its shaft.
2. A room passes on exactly one quarter turn for each full revolution.
3. The shafts never form a loop, so every ripple ends.
4. I only ever walk through two doors that meet, and winding a step back puts the house exactly as it was.
5. Every house can be finished, and only by a ripple that runs the whole length of the attic's shafts.
6. The map shows a room as I last saw it, unless I've established the link that drives it. Then it shows a room that I've seen as it is now.
7. The map never tells me of a link that isn't there, and establishes one just when that shaft's clues and the other established links leave one room.
8. Every house leaves me something to set up: no room between the long ripple's first and the stair starts at three, and I can't reach the attic without coming back to some room.
9. What the notebooks and the tips tell me is true of the house.
10. Only the notebooks and the ending give away the hidden order of the rooms.
11. A list of suspects always has the true room, and never one that the established links rule out. Nothing that I couldn't have known goes into it.
12. The room that I'm standing in is never marked `?`.
13. Once I've held every notebook of a house, together or not, I can read all of its pages.
14. Coming back to a house is as if I'd never left: I know no more and no less, and every later key does what it would have done.
15. A best is a walk that I really made, and never gets worse unless I forget the house.
16. Playing or forgetting one house never changes what's kept of another.
17. `u` and then `f` puts the house and my trail exactly as they were.
18. `f` only takes a step that I've taken before from that very position.
19. A kept visit is never replaced by earlier play, or by a window that opened the house later without reading it.
20. While the disk works, `q`, `n` and the book lose no best unless I forget its house.
21. From 40 by 14 up, a page that falls open is on the screen, whole.

## Other rules
- A way through needs two doors: the player's and the next room's have to meet. That can shut the player in, so any step can be wound back.
- A revolution is complete when a room's dial passes its zero mark. Rooms start part of the way round, so a first revolution may take fewer than four turns.
- The map works out the links from the rumbles, and counts one as established when its list of suspects has one room left.
- The attic is locked until the player holds every notebook at once.
- A room drives at most one other, and is driven by at most one. Some shafts have nothing to do with the attic.
- The room that was left turns after the player is through the door, so its ripple can turn the room that they've entered.
- The player sees their own room, the one that they've just left, and any room through two doors that meet, even the locked attic. The stair and the attic are seen from the start, and so are all the rooms' names.
- The player's own doors are always marked as open or shut, even if the room beyond is drawn as it was earlier.
- A rumble gives a compass direction, and is far off if it's more than two steps away. It's a clue only if the player knows which room set it off: the one that they left, or one that established links lead to from there. A traced shaft's rumble names its room.
- If such a room comes full circle in silence, it's marked as driving nothing, but only if it has been seen, since otherwise the player doesn't know its dial.
- If the words would take more than three lines, they're shortened. Every rumble is still given, and several new links are counted and not named.
- If the ledger has no room to name every shaft's suspects, it counts them.
- Walking or winding back into a suspect settles whether it's the room that the shaft drives. A restart does so in each room that it takes the player back through. The player's room can still show `→?`, which is about the shaft that leaves it.
- A suspect is struck off a shaft's list if an established link from another room drives it, or if established links lead from it to the shaft's own room. A list that's left with one room is a link, and may strike off more, until nothing changes. No other deductions are made.
- Striking off comes last, after the rumbles and the room that was entered. So a link that it establishes doesn't make clues of the same step's later rumbles.
- The words tell of each new link, after a step, an undo or a restart. The step into the attic tells the ending instead.
- Winding back puts notebooks back, but keeps the map, the links and the pages that were read. The player sees the rooms that it takes them back through, at a restart too.
- Each different notebook opens the next unread page, the first time that it's picked up. The pages come in a fixed order, whichever is found first.
- A notebook falls open at its new page, and `b` opens the notebooks at the first. The keys that scroll the notebooks or the help are named just when they don't fit, and stay in view.
- With a step on the trail, `r` asks first, and says how many steps would be wound back. `y` goes ahead, `q` quits, and `n`, Escape, Enter or Space closes the question and changes nothing. Other keys do nothing while it's open.
- Steps that are wound back, by `u` or `r`, are ahead of the player in the order that they were walked, in front of any that already were.
- `f` takes the first step ahead, just as its arrow would, and either leaves the rest ahead. A different step drops them all. A refused step, a tip or a page drops nothing.
- With nothing ahead, `f` says "There's no step to take again.", with the usual warning to a player who is shut in. In the attic it does nothing, and the ending stays.
- While any steps are ahead, the ledger counts them just above the notebooks.
- The line of keys is one row at 80 columns. Where it wraps, each key stays on the same row as its word.
- A tip starts a shortest way up if a search of 100,000 positions finds one. If the search gives up, it follows the tour that the house was built around, or says to wind back toward it.
- The game ends in the attic, though winding back still works there.
- A house's best is the fewest steps on the trail at any arrival in its attic. Winding back and restarting keep it.
- A house is kept from the first step in it. Each step, undo and restart is saved before it's drawn. A refused step, a tip or `f` with nothing ahead changes nothing, and saves nothing.
- The steps ahead are kept with the house, by rule 14. A house that was kept before there was an `f` has none.
- Returning opens no help or page, and replays no ripple. The words name the player's room, or in the attic are the ending.
- A size alone, `n`, or a start with nothing kept picks a number that has no file, not even a damaged one.
- The book lists the latest opened or changed first, in any window, even if the clock has been set back since. A change that's saved late takes its place from when it was made, or goes first if that can't be told. It doesn't follow another window while it's open.
- `x` asks first, and takes the same answers as `r`. The selection then stays where it was. Forgetting the house that the player is in starts it afresh, and it isn't kept again until a step. Forgetting fails if the whole folder is missing.
- Of two windows in one house, the later change wins whole, and that window takes on the lower best. Opening a house isn't a change. A change after the other window forgot the house keeps it again, whole.
- A save sets aside a visit that this window hasn't read, unless the house was first kept after the window last opened or saved it. That holds even if another window has opened or continued the visit since. "Your last visit couldn't be read." then comes before the usual words, until the next step, undo, redo, restart or tip.
- "Not saved" shows, over a sheet too, from a failure to save, open or forget until a save works. With nowhere to save, it shows from the start.
- A change that wasn't saved goes with the next one, or is tried again on `q`, on choosing a size after `n`, and on choosing any house in the book. If that fails too, leaving loses it, with no question. Ctrl-C and signals don't try again.
- If leaving sets a visit aside, the words in the next house say "Your last visit couldn't be read.". After `q` nothing does.
- Trying again isn't a new change, and counts from when the change was made. If another window has changed or forgotten the house since this one last opened or saved it, that window wins, and nothing is set aside. The lower best survives unless the house was forgotten, even if it has been kept again since.
- A kept house that's damaged, can't be read or doesn't fit its house is passed over. Opening it by number sets it aside, starts afresh and says so. Damage that a save or `x` comes upon is set aside too, without a word. What's set aside is never overwritten or removed.
