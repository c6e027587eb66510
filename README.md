# The Remembered Cave

Some 2,300 blind fish learn a flooded cave by the pressure of their own swimming. You see what they remember, and the rest is dark. Move a boulder, and its violet ghost stays behind. The fish part around it, turn gold as they stop to inspect its rim, and slowly wear it away. The longer they've known a rock, the longer its ghost lasts.

    stet run     # serves it at http://127.0.0.1:8080, for a browser that has WebGPU
    stet prove
    stet test    # takes about twenty minutes, as the page's tests draw with a software GPU
    stet test --scripts    # also drives the built page in Chromium, from site/test

## What you can do

| Key | Tool | |
|-|-|-|
| 1 | Stone | Drag a boulder, or press the water to add one. Drop it on the rock to be rid of it. |
| 2 | Carve | Cut a passage, or press `Z` to undo a cut. Three sealed grottoes are lined with crystals, which show once a fish has found their water. |
| 3 | Food | Scatter crumbs. Fish follow the scent, glow green when fed, and settle where they ate. |
| 4 | Follow | Press a fish to see its own patchwork of places. Choose any tool to let it go. |

The pointer is a dim lantern, which shows the real cave around it. `W`, `A`, `S` and `D` move it too, and holding `E` uses the tool. Zoom with the wheel, a pinch, or `+`, `-` and `0`. Pan with the right button, two fingers or the arrow keys. Left alone, the cave drips food, and tremors roll its boulders.

- **A press ends when and where its own button is let go,** whatever others are down. A right button that's still down then pans.
- **While `E` is held, the pointer only moves the lantern if it was the last to move it.** Nor does the mouse move it while a finger holds the tool.
- **Every button and line is whole, and covers no other,** with fonts of 16 to 24 pixels, in windows from 320 wide and 640 high. Where room is short, the title and the subtitle are left out, and beside a line about the wall or keeping, so are the hint and the line about the keys. Toasts, tooltips and the open choices may lie over things.

## Undoing a cut

A *cut* is one press of Carve, however it ends, that turned some of the cave's own wall into water. **Undo cut** makes the wall whole again where the newest cut was, and so does `Z`, with or without Ctrl or Cmd. Pressing again undoes the cut before, back to the last ten. There's no redo, so Ctrl or Cmd with Shift and `Z` does nothing, and holding `Z` or Enter undoes one cut only.

- **Only the cave's own wall comes back.** What the chisel took from a boulder stays gone. A boulder that's in the cut keeps its cells, and leaves water there when it's lifted. Crumbs are buried, as under a stone.
- **The wall sweeps the fish out, and closes behind them,** which takes longer in a long passage. It may seal fish into 100 cells of water or more, such as a grotto or an older cut, but never into less.
- **Fish that have no way out keep their water.** That part of the wall waits, even across a reload, and closes once you give them a way out. Within five seconds a line says so, above any line about keeping, and it goes as quickly once they're free.
- **The wall waits while a stone is sinking or a boulder is in the hand,** so a stone that's dropped before it has closed keeps its cells too. To the chisel, a wall that has yet to close is wall already: what it passes over stays open, as part of the new cut.
- **Undo does nothing while a tool is held down or the world is waiting.** It leaves the tool and the camera as they are. For keeping, drips and tremors it counts as a press of Carve, unless it did nothing.
- **The list of cuts starts empty after a reload or Replace,** and the button is disabled while it's empty. A wall that's closing is kept and saved with its cave, and goes on closing.

## Keeping a cave

The page keeps the cave in this browser: every ten seconds while it runs, a second after an undo or the end of a press of Stone, Carve or Food, and when the tab is hidden. So **a crash can lose about the last ten seconds,** but no press that ended more than two seconds before. A reload can lose as much, since a browser may not wait for the last write.

Opening the page brings back the whole world as it was last kept, and no time passes meanwhile. The camera and the tool start afresh, as they do after Replace, and no fish is followed. A boulder in the hand is kept as if its drag had been interrupted, and a new stone in the hand isn't kept.

The **Cave** button can *Save to a file*, *Open a file* or start a *New cave*. The last two ask first, and while they ask the world waits and the keys do nothing. The replacement is kept at once. The question clears any toasts, and a press that closes the choices doesn't use the tool. Nor does one that starts within half a second of a click or a tap on the choices or the question.

- **A bad file** is refused before the question. That's one that's damaged, isn't a cave, breaks a proved rule, or has what play can't make, such as water in the cave's rim or more fish than a cave starts with.
- **A file that could hang the page** is refused too, and is never written. That's one of over 10 MB, which takes thousands of boulders, and the page then says that it can't keep or save the cave. It's also one with over 50 stones sinking, over 10,000 fish near them when they're counted for each stone, or over 2,000 splashes. If play ever gets there, keeping and saving wait until that has passed, and the page says that it isn't keeping the cave. A file that's forged to be just inside these limits can take three seconds to open, and run at a frame a second until its stones have sunk and its wall has closed.
- **If the browser is full,** or refuses, the cave that was kept before stays whole, and a line says that this one isn't being kept until keeping works again.
- **If a download stalls,** the cave is still kept on time. If keeping ever takes over 0.9 seconds, as when the browser's storage is busy, the same line shows until it has finished.
- **If the kept cave is damaged,** a new one starts, and the page says so.
- **If the browser won't hand it over,** or hasn't after ten seconds, a new one starts, which isn't kept. Only Replace writes over the old one, so this tab never offers *Keep this one*.
- **Only the tab that was opened last keeps its cave.** An older one says so, and takes over if you press *Keep this one* or Replace. It doesn't take over by itself, even once the other has closed.

## Limits

- *Keep this one* doesn't ask before it writes over the other tab's cave, and a kept cave that's damaged is written over by the new one.
- In a narrow window, *Keep this one* can lie under a choice, so a double click could press it. At 320 by 640 it's partly under *Save to a file*.
- Undoing every cut can leave one open, if an earlier undo has sealed fish into it.
- A boulder that's dropped where trapped fish leave it nothing to fill is gone.
- An undone passage stays lit for as long as fish remember it.
- A click ends a press of `E`, so `Z` then works though `E` is still held.
- A system that doesn't report letting go of `E` while Cmd is down would leave the tool held. That hasn't been tried.
- The letter keys need a Latin layout.
- Things may overlap in a window under 640 pixels high.
- A page that the browser has frozen can neither keep nor warn, so that time is added to the two seconds.

## The rules

The cave is 320 cells by 200, and a *place* is a square of 5 by 5.

A fish moves in *strides*, each of which is under a cell across and under a cell down. The world takes 60 *steps* a second. The cave is painted from a *tally* of what the fish remember.

**Proved,** however the fish are steered and whatever you do:

- **No fish is ever in real rock, or swims through it,** even across a corner, and rock is never put on a fish. A fish counts as one point, just behind its nose, so its drawn tail may overlap a wall.
- **A fish corrects its memory only within 4 cells.** It senses at one step in eight, and learns the truth about every cell that near. It feels through a thin wall, so a passage can light up before it's cut through. Swimming, carving, stones and other fish change nothing in its memory.
- **A memory answers for 144 places at most,** and the count that's worked out for a followed fish is exact.
- **A fish forgets only to make room.** Places that are a multiple of 60 cells apart, both across and down, share a slot, and sensing one pushes out the other. Every other belief stays. So a fish forgets nothing within 50 cells, nothing at all if it knew every cell in its range, and never ends up with fewer places.
- **A fish never enters a cell that it remembers as rock,** so it has to check again first. A stride is made just when neither real nor remembered rock is in the way, and it stays on the grid.
- **A step keeps the same fish, each with a mind of its own.** It moves each by one stride at most, and one more for each stone that's sinking, or else for a wall that's closing. It changes the cave only while a stone sinks or a wall closes, and then only adds rock.
- **A fish reacts only to changes that it senses for itself.** When it finds a cell that isn't as it remembered, it starts to inspect, unless it already is, and knows whether any rock has gone. Nothing else makes it curious or wary, or changes the spot that it inspects. That it picks the right spot is only tested.
- **No tool, undo, drip or tremor adds or loses a fish, or touches its memory.** None moves a fish at once, though a sinking stone or a closing wall then sweeps it aside, a stride at a time. A fish that's followed is always one of the world's.
- **Carving or filling a cell changes no other.** Each fish that's put into a new cave knows nothing, and leaves the cave and the other fish as they were.
- **The tally is exact.** For each cell, it has the number of fish that remember rock, and the number that remember water. A followed fish's own tally is exact too.
- **A carved boulder's shape never grows.** The chisel can only take cells from it, a move keeps just the cells that are left, and a sinking stone fills no cell outside its shape. That the shape loses all that was carved, and that the hand and the tremors drop the shape that they lifted, are only tested.
- **Undo adds rock only where its cut took the cave's own wall away.** A cut has just the cells that its press took from the wall. An undo starts a wall closing over just those cells, and nothing else in play starts one. A step adds rock only where a wall is closing, or in the shape of a sinking stone. Keeping track of which rock is a boulder's is only tested, and so is that the wall does close.
- **The last ten cuts are remembered, and an undo takes the newest.** It does nothing while a tool is held down or no cut is left, and starts no wall closing while the world waits. Telling when a tool is held or the world is waiting is only tested.
- **There are 400 crumbs at most.** One that lands on water is always added, and one that lands on rock replaces nothing. Which one makes room is only tested.
- **A cave that's brought back obeys these rules from then on, whatever the file held.** Its tally is counted afresh from the fish's memories, and that changes no fish. A wall that the file says is closing is taken on trust. That a stone's shape in a file can't grow back is only tested.
- **A file that opens is refused once any one byte of it has changed.**
- **The kept cave is only written over after a check that this tab may keep,** and that check fails once the page has noticed that the browser won't hand over the old cave. Noticing that, and picking the right tab, are only tested.

**Where the proofs stop.** They'd allow a fish that never chose to move. Where it steers, which cells a stone or the chisel picks, what each key and button asks for, how many steps a frame takes, and all that's drawn or shown are only tested. So is that your cave gets kept or saved, and opens again as it was. The proofs don't rule out a panic: an index or a sum that isn't proved safe is checked as the page runs.

**Only tested:**

- A memory does reach 144 places, after a tour of the whole cave.
- While one stone sinks, no fish moves more than two thirds of a cell in a step.
- Fish swerve well ahead of a remembered rock, swim faster in water that they know, and inspect changes.
- No fish stays pinned against rock, in pools of drawn rubble. Very rarely, one dithers in a corner for a minute.
- A fresh ghost is a hole in the shoal. If its boulder stood for 30 seconds or more, then over its first ten seconds it holds, on average, at most a third as many fish as open water, unless there's food in or beside it. It then fills, and dissolves unaided within some five minutes. By then under a fifth of the votes for it are left, for the hall's boulder and for a pillar in a pool.
- Every ghost dissolves. That of each boulder that a cave begins with, however small, has under a fifth of its votes left ten minutes after it's lifted. That's tested for all twelve in two caves.
- A lone fish swims just as if the rock still stood, until it senses that it has gone.
- The chambers are joined and the grottoes sealed, in a sample of 24 caves. A run by hand found the same of all 65,536, though 3% also have a stray pocket of sealed water.
- A grotto's crystals show only while the memory that's painted, the shoal's or the followed fish's, holds some of the water that the grotto began with. Until then its lining is plain rock, even beside a passage that you've carved.
- A dropped stone drives the fish out, even from a blind tunnel, and fills its shape. Lifting it gives back just the water that it took. Of two stones that touch, a press takes the one that it's on.
- A stone of any shape may dam fish into 100 cells of water or more, but never into less. If they're already shut in with no such room to go to, it leaves their water alone, and if that leaves it nothing to fill, it's gone. It waits five seconds at most for fish to get clear.
- Otherwise, only letting go of a boulder, or carving it away, gets rid of it. After a second finger or a canceled touch, it sinks back where it was lifted from, and a new stone isn't placed. Carving and food stay. If a press ends in any other way, as when you leave the window with `E` held, the stone drops where it is, but a boulder that would be lost goes back. No stone takes the place of an earlier one that's in the hand or still sinking.
- What the chisel passes over inside a boulder's outline is gone from it for good, whether it's then pressed, dragged, put back or rolled. A part that only lay over other rock comes along. The pieces move as one, by whole cells. A press well inside a cut is a press on water, and a hollow of under 100 cells is a crevice like any other.
- A wall that's undone is whole within five seconds, with a crowd feeding in a passage of some 40 cells, or with 10,000 cells cut from the middle of the cave. In random play with cuts, stones and undos, it shuts no fish into under 100 cells.
- All else in "Undoing a cut", except that holding Enter undoes only one was tried by hand in Chromium. The button has the Cave button's colors, and its dimmer words still stand out by 7 to 1 when it's disabled. It covers nothing in windows from 320 to 1,280 pixels wide, and 640 high.
- A cave from before there was Undo opens, whether it was saved or kept. That's tested with one that the older program wrote, in site/samples.
- A tremor rolls one boulder, through water, to where it has room. It passes over one whose center is cut out.
- Past 400 crumbs, each new one replaces the oldest, and every scent still leads to the crumb that gave it.
- Carving, food, the camera and the tools, by pointer and by keyboard. The camera's keys act once, whichever button has the focus. The cave keeps still while a tool is held.
- A press ends with its own button. That's tested for the left button with the right, the middle and `E`, and for the right with `E`, in every order. The mouse doesn't drag a tool that the keys or a finger aim.
- The wall's line shows just while fish are trapped, going by a slow model in random play, also with a boulder in the hand.
- The layout, at five fonts in 42 windows, with the longest lines. The wall's line is put into the page by hand for that.
- If the GPU is lost, the world waits, and comes back with its ghosts whole. Meanwhile you can let go of a tool or a fish, but can't start any work.
- The picture. Tests look in it for fish, water, walls, ghosts, lifted stones, food, splashes, trails, crystals, the lantern, a bow wave, a patchwork's seams, a new stone's tracing, the outline of a boulder under the pointer and a carved one's shape, there and in the hand, and read the page's text.
- The key to the colors is whole and uncovered in windows from 320 to 1,280 pixels wide, and has light words on a solid, dark backing. The subtitle, the report, the hint and the line about the keys have the same backing, a line at a time. All stand out by 7 to 1 or more, going by the style sheet's colors, and let the pointer through.
- A file holds the whole cave, which usually takes under 5 MB. One that's saved while a carved boulder sinks, and is opened, goes on exactly as the original does for a minute of drips and tremors.
- Each moment of random play is one that a file may hold. With an extreme value in any one of its parts, a file is refused, or else plays on and is still one that a file may hold.
- All else in "Keeping a cave", with a download and the browser's storage really stalled in Chromium. Its words have the hint's colors. The Cave button and the two lines cover nothing in windows from 320 to 1,280 pixels wide, and 640 high.

Measured by hand in Chromium, keeping takes some 10 ms from each of two frames, and a worker does the rest. If that hasn't answered in 400 ms, the page does it. That, saving, Replace and *Keep this one* take some 60 ms at once. Measured in Node, undoing a passage takes some 20 ms at once, and undoing a cut of all the cave's rock takes half a second.

A fish that finds rock gone stops short and edges back as it inspects, and keeps clear of that spot for 12 to 35 seconds before it goes back and ventures in. It noses up to a new stone, and then keeps clear for 50. The smell of food overcomes both. Other fish feel only the water that it moves.

Nothing has been run on a real GPU, on a real touch screen or in any browser but Chromium.

The painting isn't the bare tally. Votes for rock count for more than those for water, the real shoreline sharpens remembered walls, and the middle of a boulder or a ghost, which no fish can feel, is filled in from its rim.

## The code

It's in site/src. Start with rules/habitat.stet.

- rules/ has the cave, memories and moves, in whole numbers, and the claims about them.
- life/ has what the fish want, and the stones and food. A stone's `Shape` goes with it wherever it's moved, and a `Boulder` is one that's in the water. A `Mend` is the wall that has yet to close after an undo. All of this can only change the rules' state through a `Habitat`. The claims about a whole step are on `World.step`, and those about the tools, undoing and tremors are on `Hand.apply`, `World.carve` and `Unrest.advance`.
- Each proofs/ folder has what only the prover needs.
- paint/ has the shaders, starting from picture.stet. The world runs on the CPU, so it survives the loss of the GPU.
- cave_file.stet writes and reads a cave, and each part's `is_sound` says what a file may hold. The types in a file are recorded in saved/, so run `stet accept` after changing one. keeper.stet keeps the cave in the browser.
- The rest is the page and its controls.

The page uses Stet's look, icons, tooltips, toasts, dialog, popover, shortcuts, gestures and zoom buttons. It leaves out extra/zoomable's frame, because that pans by the same drag that the tools need, and enlarges a finished picture where this one is drawn afresh. The Cave button opens a popover and not a menu, which would take the camera's arrow keys, and skip its items at a Tab. It leaves out the file button in uploads, which would close with the popover before a file had been chosen. It leaves out extra/undo, which goes back to a whole earlier value, where here the fish and the boulders have to carry on.
