# Reviews

## 2027-01-08, at fb2a5af

One small bug, in the layout. I found no lost data beyond what README.md already allows, and no panic.

**What I tried.** Positions are in cells, in cave 1.

- Random play in 30 caves, of 70 moves each: cuts with food to lure fish in, stones dropped on fish, interrupted drags and undos, from no time to four seconds apart. No fish was in real or remembered rock, or shut into under 100 cells. No wall appeared where there had been none, and no interrupted drag lost a boulder. The cave was sound after each move, and each of 90 files opened with the same tally.
- Some 14,000 changes to memories beside a closing wall, which were all within 4 cells.
- Undoing a cut of all the cave's rock after a minute, and a passage of some 110 cells with fish at its end. They closed in 1.3 and 2.7 seconds of the world's time.
- In Chromium: a cut that ends over the button, a double click on it, saving and replacing a cave and then getting it back, two tabs, a damaged kept cave, 60 random steps, pictures before and after an undo, and short windows.

I didn't try a real GPU, a real touch screen, another browser or forged files.

### Bug: in a short window, Undo cut covers the key to the colors

- **Input.** Open the page in a window of 480 by 300, as with a laptop's browser zoomed far in, and press `2`.
- **The right answer.** Nothing is covered. The ticket says that the button "covers no other control or words, in windows from 320 pixels wide", and gives no least height. README.md says that the key is "whole and uncovered in windows from 320 to 1,280 pixels wide".
- **What it did.** The button lies on the key, and hides "just fed" and its dot. Once a key has been pressed, it overlaps the key or the words above it at widths of 400 to 540 and heights of 270 to 310, and at a width of 320 up to a height of 350.
- **Also,** on a touch screen of 640 by 360 or 640 by 400, with no key pressed, it overlaps the toast "The fish remember this cave.", by 16 and 33 of its 44 pixels.

### For the owner to decide

README.md allows each of these, but each could hurt a user.

1. **Undoing every cut can leave one open, with no word of why.** Carve from (212, 12) to (232, 12), and then from there to (262, 36). Press Food at (250, 27), (238, 17) and (222, 12), and wait 15 seconds. Press `Z`, and again five seconds later. The first undo seals 107 fish into the older cut, so the second closes nothing, and the button is disabled. All 280 cells are still water a minute later, and after saving and opening. The ticket says that undo "makes the wall whole again". Cutting a new way out and undoing that does close it all, but the page doesn't say so. Should it, or should the wall not seal fish into a cut that can still be undone?
2. ***Keep this one* writes over the other tab's cave without asking.** Open a second tab, carve in it, wait three seconds and close it. Press *Keep this one* in the first, which still says that another tab is keeping its cave. The second tab's work is gone for good. Should it ask first, as Replace does?
3. **A damaged kept cave is written over within some ten seconds.** With one bit changed, a toast says that it couldn't be read, and the new cave then takes its place. The last closing note says that a rollback of the program would lose a whole cave in this way. Should the unread one be set aside?
4. **A boulder that's dropped in a small pool with fish vanishes.** Carve from (218, 12) to (222, 12), and then from there to (262, 36). Press Food at (250, 27), (236, 20) and (220, 12), wait 15 seconds and undo, which seals fish into 120 cells. Drag the hall's boulder to (220, 12). It was dropped on water, but there are now eleven boulders. Should it go back where it was?

## 2027-01-08, a second review, at 8319dd1

Four bugs, of which the first two lose work. I saw no panic, and no breach of the spec's rules. The code hasn't changed since the review above, so its findings still stand.

**What I tried,** where that review didn't look:

- In Chromium: a worker's script that's missing or slow, a killed browser, site data cleared during play, a quota that fills and is freed, Back, a crashed GPU process, two mouse buttons, keys and mouse together, emulated touches, a Russian keyboard and larger fonts.
- Forty idle minutes, in cave 1 and in a cave with all of its rock cut away. The fish stayed spread out, and each file was under 4 MB and opened.
- Adding stones until there were 257 boulders, and then 60 interrupted drags. At five checks no fish was shut into under 100 cells, and every boulder went back whole.
- 3,000 forged files, with up to three bytes changed and a true checksum, in a test and not through the page. The 461 that opened played on for a second, and were still sound.

I didn't try a real GPU, a real touch screen or another browser. Chromium's input came through its DevTools protocol.

Positions are in cells, in cave 1. To get that in a browser, unpack site/samples/before-undo.cave.gz and open it. The window is 960 by 600, unless another size is given.

### Bug 1: while a download stalls, the cave isn't kept, and the page doesn't say so

- **Input.** Serve the built page, but leave the request for `assets/worker-jobs-….js` unanswered, as when a connection stalls after the page has loaded. Carve from (10, 76) to (10, 100), which takes 320 cells. Stay in the tab for 40 seconds. Then reload, or kill the browser and start it again.
- **The right answer.** The cut is there, or the page has said that the cave isn't being kept. README.md says that a crash or a reload can lose "no press that ended more than two seconds before".
- **What it did.** Nothing was stored in those 40 seconds, and there was no warning. Both times, the page came back with "The fish remember this cave.", and without the cut. If the request is answered, the cut survives the kill. If it fails at once with a 404, the cave is still stored on time.

### Bug 2: a tool stays down after its button is let go, if the right button is held

- **Input.** With Carve, press the left button at (136, 80). Press the right one, and let go of the left, as when rolling from a cut into a pan. Drag to (136, 120) with the right button alone.
- **The right answer.** The chisel stops, at the latest when the left button is let go. README.md says that the right button pans, and a drag that starts with it alone does change nothing.
- **What it did.** It carved all the way. The hall's boulder went from 256 cells to 76, which no undo brings back.
- **Also,** with Stone, do the same on the hall's boulder at (136, 102), and drag with the right button to (10, 100). The boulder was let go where it lay, but it's carried on to the rock and lost, which leaves eleven.

### Bug 3: with a larger font, Undo cut covers a tool, and takes its click

- **Input.** Set the browser's font size to 24 pixels (Chromium's "Very large"), in a window of 861 by 800. Make a cut, and click the middle of the Stone button.
- **The right answer.** Stone is chosen. The ticket says that Undo cut "covers no other control or words, in windows from 320 pixels wide".
- **What it did.** Undo cut lies over 72 pixels of Stone, so the click undid the cut, and there's no redo. It overlaps Stone at widths of 900 and 960 too, Follow at 641 and 700, and the Cave button at 320 to 390. The Cave button overlaps Stone at 421 to 700.
- **Also,** at 20 pixels ("Large"), Undo cut overlaps the Cave button and Follow's hint at a width of 320, and Follow at 641. At 16 pixels, nothing overlapped at any of 14 widths.

### Bug 4: after a click, `Z` undoes a cut while `E` is still held

- **Input.** Make a cut. Choose Food and hold `E`. Click the cave once, and press `Z`, with `E` still down.
- **The right answer.** The cut stays open, as in the ticket's case 6, and as it does without the click.
- **What it did.** The cut was undone. This is a small one.

### For the owner to decide

1. **A nudge of the mouse, while carving by keyboard, cuts all the way to the pointer.** Rest the pointer at (136, 102), choose Carve, press `W` 30 times and hold `E`. Move the mouse by one pixel. It cuts a line of 90 cells, and two boulders lose 151 cells for good. Should the mouse move the lantern while `E` is held?
2. **A double click on Cancel or Replace uses the tool.** With 120 ms between the clicks, Cancel carved the cave that was being spared, and Replace added a thirteenth boulder to the one just opened. README.md only guards the press that closes the choices. Should this be guarded too?
3. **Ctrl+`Z` does nothing on a Russian keyboard,** where that key gives "я". The button is still there. Should the keys work in such layouts?
4. **An undone cut can stay in the picture.** Carve from (262, 36) to (212, 12), press Food at (250, 30), (236, 23) and (220, 16), in a cave with all of its fish, and undo 40 seconds later. The wall closes, but ten minutes on, the passage still shows as a band of lit rock in the dark, and 19 fish remember water at (222, 16), where none can check. That follows from the spec, but the ticket is about a slip that spoils the cave. Is it wanted?
