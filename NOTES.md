# Notes

## Open questions about the spec
- **Does a way through need one door or two?** Two: yours and the next room's have to meet. That can shut the player in, so any step can be wound back.
- **When is a revolution complete?** When a room's dial passes its zero mark. Rooms start part of the way round, so a first revolution may take fewer than four turns.
- **What establishes a link?** The map works it out from the rumbles, and counts a link as established when only one room fits them.
- **Are the notebooks needed?** Yes. The attic is locked until the player has them all.
- **Should one shaft's link rule out another's suspects?** It doesn't, so the ledger may list a room that would close a loop (`cottage 8`, keys `hkhlh`), or one that's known to have another driver (`folly 149`, `kjkh`). Ruling those out would establish links sooner, and leave the player less to work out.
- **Should winding back into a suspect settle it?** It doesn't, so the player can stand in a room that's still marked `?` (`villa 13`, `klluuu`). If it did, a restart would settle every suspect along the trail.
- **Does each notebook have its own page?** No: the pages go by the most notebooks held at once. So finding one, winding back and finding another opens no new page (`villa 30`, `luh`). The alternative is a page for each different notebook ever found.
- **Should a restart ask first?** It doesn't, and there's no redo, so a slip from `t` to `r` loses the whole trail.
- **Which gives way on a narrow screen, the map or the ledger?** The ledger. Beside a folly it has 4 columns at a width of 60, and can't be read. The map could scroll to leave it room.

## Rules that must always hold
1. Leaving a room turns it one quarter turn clockwise, and no room turns for any other reason than that or its shaft.
2. A room passes on exactly one quarter turn for each full revolution.
3. The shafts never form a loop, so every ripple ends.
4. I only ever walk through two doors that meet, and winding a step back puts the house exactly as it was.
5. Every house can be finished, and only by a ripple that runs the whole length of the attic's shafts.
6. The map shows a room as I last saw it, unless I've established the link that drives it. Then it shows a room that I've seen as it is now.
7. The map never tells me of a link that isn't there, and establishes one just when that shaft's clues leave one room.
8. Every house leaves me something to set up: no room between the long ripple's first and the stair starts at three, and I can't reach the attic without coming back to some room.
9. What the notebooks and the tips tell me is true of the house.
10. Only the notebooks and the ending give away the hidden order of the rooms.

## Other rules
- A room drives at most one other, and is driven by at most one. Some shafts have nothing to do with the attic.
- The room that was left turns after the player is through the door, so its ripple can turn the room that they've entered.
- The player sees their own room, the one that they've just left, and any room through two doors that meet, even the locked attic. The stair and the attic are seen from the start, and so are all the rooms' names.
- The player's own doors are always marked as open or shut, even if the room beyond is drawn as it was earlier.
- A rumble gives a compass direction, and is far off if it's more than two steps away. It's a clue only if the player knows which room set it off: the one that they left, or one that established links lead to from there. A traced shaft's rumble names its room.
- If such a room comes full circle in silence, it's marked as driving nothing, but only if it has been seen, since otherwise the player doesn't know its dial.
- If a step's words would take more than three lines, they're shortened. Every rumble is still given, and several new links are counted and not named.
- If the ledger has no room to name every shaft's suspects, it counts them.
- Walking into a suspect settles whether it's the room that the shaft drives.
- Winding back puts notebooks back, but keeps the map, the links and the pages that were read. The player sees the rooms that it takes them back through, at a restart too.
- The notebooks' pages come in a fixed order, whichever is found first.
- A tip starts a shortest way up if a search of 100,000 positions finds one. If the search gives up, it follows the tour that the house was built around, or says to wind back toward it.
- The game ends in the attic, though winding back still works there. Nothing is saved.
