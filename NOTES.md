# Notes

## Open questions about the spec
- **Does a way through need one door or two?** Two: yours and the next room's have to meet. That can shut the player in, so any step can be wound back.
- **When is a revolution complete?** When a room's dial passes its zero mark. Rooms start part of the way round, so a first revolution may take fewer than four turns.
- **What establishes a link?** The map works it out from the rumbles, and counts a link as established when only one room fits them.
- **Are the notebooks needed?** Yes. The attic is locked until the player has them all.

## Rules that must always hold
1. Leaving a room turns it one quarter turn clockwise, and no room turns for any other reason than that or its shaft.
2. A room passes on exactly one quarter turn for each full revolution.
3. The shafts never form a loop, so every ripple ends.
4. I only ever walk through two doors that meet, and winding a step back puts the house exactly as it was.
5. Every house can be finished, and only by a ripple that runs the whole length of the attic's shafts.
6. The map shows a room as I last saw it, unless I've established the link that drives it. Then it shows it as it is.
7. The map never tells me of a link that isn't there.
