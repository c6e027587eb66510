# Reviews

## 2027-01-08, at fb2a5af

One small bug, in the layout. I found no lost data beyond what README.md already allows, and no panic.

**What I tried.** Positions are in cells, in cave 1.

- Random play in 30 caves, of 70 moves each: cuts with food to lure fish in, stones dropped on fish, interrupted drags and undos, from no time to four seconds apart. No fish was in real or remembered rock, or shut into under 100 cells. No wall appeared where there had been none, and no interrupted drag lost a boulder. The cave was sound after each move, and each of 90 files opened with the same tally.
- Some 14,000 changes to memories beside a closing wall, which were all within 4 cells.
- Undoing a cut of all the cave's rock after a minute, and a passage of some 110 cells with fish at its end. They closed in 1.3 and 2.7 seconds of the world's time.
- In Chromium: a cut that ends over the button, a double click on it, saving and replacing a cave and then getting it back, two tabs, a damaged kept cave, 60 random steps, pictures before and after an undo, and short windows.

I didn't try a real GPU, a real touch screen, another browser or forged files.

### Bug: in a short window, Undo cut covers the key to the colors

- **Input.** Open the page in a window of 480 by 300, as with a laptop's browser zoomed far in, and press `2`.
- **The right answer.** Nothing is covered. The ticket says that the button "covers no other control or words, in windows from 320 pixels wide", and gives no least height. README.md says that the key is "whole and uncovered in windows from 320 to 1,280 pixels wide".
- **What it did.** The button lies on the key, and hides "just fed" and its dot. Once a key has been pressed, it overlaps the key or the words above it at widths of 400 to 540 and heights of 270 to 310, and at a width of 320 up to a height of 350.
- **Also,** on a touch screen of 640 by 360 or 640 by 400, with no key pressed, it overlaps the toast "The fish remember this cave.", by 16 and 33 of its 44 pixels.

### For the owner to decide

README.md allows each of these, but each could hurt a user.

1. **Undoing every cut can leave one open, with no word of why.** Carve from (212, 12) to (232, 12), and then from there to (262, 36). Press Food at (250, 27), (238, 17) and (222, 12), and wait 15 seconds. Press `Z`, and again five seconds later. The first undo seals 107 fish into the older cut, so the second closes nothing, and the button is disabled. All 280 cells are still water a minute later, and after saving and opening. The ticket says that undo "makes the wall whole again". Cutting a new way out and undoing that does close it all, but the page doesn't say so. Should it, or should the wall not seal fish into a cut that can still be undone?
2. ***Keep this one* writes over the other tab's cave without asking.** Open a second tab, carve in it, wait three seconds and close it. Press *Keep this one* in the first, which still says that another tab is keeping its cave. The second tab's work is gone for good. Should it ask first, as Replace does?
3. **A damaged kept cave is written over within some ten seconds.** With one bit changed, a toast says that it couldn't be read, and the new cave then takes its place. The last closing note says that a rollback of the program would lose a whole cave in this way. Should the unread one be set aside?
4. **A boulder that's dropped in a small pool with fish vanishes.** Carve from (218, 12) to (222, 12), and then from there to (262, 36). Press Food at (250, 27), (236, 20) and (220, 12), wait 15 seconds and undo, which seals fish into 120 cells. Drag the hall's boulder to (220, 12). It was dropped on water, but there are now eleven boulders. Should it go back where it was?
