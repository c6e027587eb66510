# The Remembered Cave

The Remembered Cave is a small world to watch and play with in a browser. Some 2,300 blind fish learn a flooded cave by the pressure of their own swimming. You see what they remember, and the rest is dark. You can move boulders, carve passages and drop food, and then watch their memory catch up.

## Running it

You need Stet, Node 22.15 or later, and a browser that has WebGPU. Run this in the project's folder:

    stet run

1. Open http://127.0.0.1:8080. The fish spread out, and paint the water and its walls out of the dark.
2. Wait about twenty seconds, so that they get to know the large boulder just left of the cave's middle.
3. The Stone tool is already chosen. Drag that boulder into another chamber, and let go over the water.
4. Watch the place where it stood. Its violet ghost stays behind. The fish part around it, turn gold as they stop to inspect its rim, and wear it away over a few minutes. The longer they've known a rock, the longer its ghost lasts.

To check a change, run these. The times are for four cores, and the tests need Chromium, where they draw with a software GPU.

    stet prove --thorough             # under a minute
    stet test --thorough --scripts    # about 15 minutes
    stet test site/src/hand.tests     # just one file's tests

## What is proved

The cave is 320 cells by 200, and a *place* is a square of 5 by 5. The world takes 60 *steps* a second. A fish moves in *strides*, each under a cell across and under a cell down.

The four rules of the brief, SPEC.md, are proved however the fish are steered and whatever you do.

1. **A fish corrects its memory only within 4 cells.** It senses at one step in eight, and learns the truth about every cell that near, even through a thin wall. Nothing else changes its memory.
2. **A fish never enters a cell that it remembers as rock,** so it has to check again first. A stride is made just when neither real nor remembered rock is in the way, and it stays on the grid.
3. **A memory answers for 144 places at most,** and the count that's worked out for a followed fish is exact.
4. **No fish is ever in real rock, or swims through it,** even across a corner, and rock is never put on a fish. A fish counts as one point, just behind its nose, so its drawn tail may overlap a wall.

These are proved too.

- **A fish forgets only to make room.** Places that are a multiple of 60 cells apart, both across and down, share a slot, and sensing one pushes out the other. Every other belief stays. So a fish forgets nothing within 50 cells, nothing at all if it knew every cell in its range, and never ends up with fewer places.
- **A fish reacts only to changes that it senses for itself.** When a cell isn't as it remembered, it starts to inspect, unless it already is, and knows whether any rock has gone. Nothing else makes it curious or wary, or changes the spot that it inspects.
- **A step keeps the same fish, each with a mind of its own.** It moves each by one stride at most, and one more for each stone that's sinking, or else for a wall that's closing. It changes the cave only by adding rock, in the shape of a sinking stone or where a wall is closing.
- **No tool, undo, drip or tremor adds, loses or moves a fish,** though a stone or a wall may then sweep it aside. A fish that's followed is always one of the world's.
- **Carving or filling a cell changes no other.** Each fish that's put into a new cave knows nothing, and leaves the cave and the other fish as they were.
- **The tally that the cave is painted from is exact.** For each cell, it has the number of fish that remember rock, and the number that remember water. A followed fish's own tally is exact too.
- **A carved boulder's shape never grows.** The chisel can only take cells from it, and a move keeps just the cells that are left.
- **Undo closes only the cave's own wall.** A *cut* has just the cells that one press of Carve, however it ended, took from that wall. An undo starts a wall closing over just those cells, and nothing else in play starts one.
- **The last ten cuts are remembered, and an undo takes the newest.** It does nothing while a tool is held down or no cut is left, and starts no wall closing while the world waits.
- **There are 400 crumbs at most.** One that lands on water is always added, and one that lands on rock replaces nothing.
- **A cave that's brought back obeys these rules from then on, whatever the file held.** Its tally is counted afresh from the fish's memories, and that changes no fish. A wall that the file says is closing is taken on trust.
- **A file that opens is refused once any one byte of it has changed.**
- **The kept cave is only written over after a check that this tab may keep.** That check fails once the page has noticed that the browser won't hand over the old cave.

### Where the proofs stop

They'd allow a fish that never chose to move. They don't rule out a panic, since an index or a sum that isn't proved safe is checked as the page runs. These jobs lie outside them, and are only tested:

- Steering a fish, and picking the spot that it inspects.
- Picking the cells for a stone or the chisel, and keeping track of which rock is a boulder's.
- Taking all that was carved out of a shape, having the hand and the tremors drop the shape that they lifted, and refusing a file whose stone could grow back.
- Telling what each key and button asks for, when a tool is held or the world is waiting, and how many steps a frame takes.
- Noticing that the kept cave is withheld, and picking the tab that keeps.

## What is only tested

The rest of the program's rules are tested and not proved. That includes all that's drawn or shown, that a wall does close, and that your cave is kept or saved and opens again as it was.

### Fish and ghosts

- Fish swerve well ahead of a remembered rock, and swim faster in water that they know. A lone fish swims just as if a rock still stood, until it senses that it has gone. A memory does reach 144 places, after a tour of the whole cave.
- A fish that finds rock gone stops short and edges back as it inspects. It keeps clear of that spot for 12 to 35 seconds, and then goes back and ventures in. It noses up to a new stone, and then keeps clear for 50. The smell of food overcomes both. Other fish feel only the water that it moves.
- No fish stays pinned against rock, in pools of drawn rubble.
- A fresh ghost is a hole in the shoal. If its boulder stood for 30 seconds or more, then over its first ten seconds it holds, on average, at most a third as many fish as open water, unless there's food in or beside it.
- Every ghost fills and dissolves unaided. Under a fifth of its votes are left after some five minutes for the hall's boulder and for a pillar in a pool, and after ten for each of the twelve boulders that a cave begins with, in two caves.
- The painting isn't the bare tally. Votes for rock count for more than those for water, the real shoreline sharpens remembered walls, and the middle of a boulder or a ghost, which no fish can feel, is filled in from its rim.

### The tools

| Key | Tool | What it does |
|-|-|-|
| 1 | Stone | Drag a boulder, or press the water to add one. Drop it on the rock to be rid of it. |
| 2 | Carve | Drag to cut a passage. |
| 3 | Food | Scatter crumbs. Fish follow the scent, glow green when fed, and settle where they ate. |
| 4 | Follow | Press a fish to see its own patchwork of places. Choose any tool to let it go. |

The pointer is a dim lantern, which shows the real cave around it. `W`, `A`, `S` and `D` move it too, as far as the window's edge, and holding `E` uses the tool. Zoom with the wheel, a pinch, or `+`, `-` and `0`. Pan with the right button, two fingers or the arrow keys. The camera's keys act once, whichever button has the focus.

- **A press ends when and where its own button is let go,** whatever others are down. A right button that's still down then pans.
- **The mouse doesn't drag a tool that something else aims.** While `E` is held, it only moves the lantern if it was the last to move it. It never does while a finger holds the tool.
- **Only letting go of a boulder, or carving it away, gets rid of it.** After a second finger or a canceled touch, it sinks back where it was lifted from, and a new stone isn't placed. Carving and food stay. If a press ends in any other way, as when you leave the window with `E` held, the stone drops where it is, but a boulder that would be lost goes back.
- **A dropped stone drives the fish out, even from a blind tunnel, and fills its shape.** It waits five seconds at most for them, and while one stone sinks, no fish moves more than two thirds of a cell in a step. It never takes the place of an earlier stone that's in the hand or still sinking. Lifting it gives back just the water that it took. Of two stones that touch, a press takes the one that it's on.
- **A stone or a closing wall may shut fish into 100 cells of water or more, but never into less.** Fish that have no way out to so much room are *trapped*, and keep their water.
- **What the chisel passes over inside a boulder's outline is gone from it for good,** even after an undo. A part that only lay over other rock comes along. The pieces move as one, by whole cells. A press well inside the gap is a press on water, and fish aren't shut into a hollow of under 100 cells.
- **Three sealed grottoes are lined with crystals.** These show only while the memory that's painted, the shoal's or the followed fish's, holds some of the water that their grotto began with. Until then the lining is plain rock, even beside a passage that you've carved. The chambers are all joined.
- **Past 400 crumbs, each new one replaces the oldest.** Every scent still leads to the crumb that gave it.
- **Left alone, the cave drips food, and has tremors.** It keeps still while a tool is held. A tremor rolls one boulder, through water, to where it has room, and passes over one whose center is cut out.

### Undoing a cut

Press **Undo cut**, or `Z` with or without Ctrl or Cmd. There's no redo, so Ctrl or Cmd with Shift and `Z` does nothing, and holding `Z` or Enter undoes one cut only.

- **The wall sweeps the fish out, and closes behind them,** which takes longer in a long passage. It's whole within five seconds with a crowd feeding in a passage of some 40 cells, or with 10,000 cells cut from the middle of the cave. Crumbs are buried, as under a stone.
- **The wall waits for trapped fish,** even across a reload, and closes once you give them a way out. Within five seconds a line says so, above any line about keeping, and it goes as quickly once they're free.
- **The wall waits while a stone is sinking or a boulder is in the hand.** A stone that's in the cut, or is dropped there before it has closed, keeps its cells, and leaves water when it's lifted.
- **To the chisel, a wall that has yet to close is wall already.** What it passes over stays open, as part of the new cut.
- **Undo leaves the tool and the camera as they are.** For keeping, drips and tremors it counts as a press of Carve, unless it did nothing. The button is disabled while no cut is left.

### Keeping a cave

The page keeps the cave in this browser every ten seconds while it runs, a second after the end of a press of Stone, Carve or Food, and when the tab is hidden. So **a crash can lose about the last ten seconds,** but no press that ended more than two seconds before. A reload can lose as much, since a browser may not wait for the last write.

Opening the page brings back the whole world as it was last kept, and no time passes meanwhile. It goes on exactly as it would have, even if a stone was sinking or a wall closing. A boulder in the hand is kept as if its drag had been interrupted, and a new stone in the hand isn't kept. After a reload or Replace, the camera, the tool and the list of cuts start afresh, and no fish is followed.

The **Cave** button can *Save to a file*, *Open a file* or start a *New cave*. A file holds the whole cave, usually in under 5 MB, and one from an older version still opens. The last two choices ask first. The question clears any toasts, and while it shows, the world waits and the keys do nothing. The replacement is kept at once. A press that closes the choices doesn't use the tool, and nor does one that starts within half a second of a click or a tap on the choices or the question.

- **A bad file** is refused before the question. That's one that's damaged, isn't a cave, breaks a proved rule, or has what play can't make, such as water in the cave's rim or more fish than a cave starts with.
- **A file that could hang the page** is refused too, and is never written. That's one of over 10 MB, which takes thousands of boulders, and the page then says that it can't keep or save the cave. It's also one with over 50 stones sinking, over 10,000 fish near them when they're counted for each stone, or over 2,000 splashes. If play ever gets there, keeping and saving wait until that has passed, and a line says that the cave isn't being kept.
- **If the browser is full,** or refuses, the cave that was kept before stays whole, and the same line shows until keeping works again.
- **If a download stalls,** the cave is still kept on time. If keeping ever takes over 0.9 seconds, as when the browser's storage is busy, the same line shows until it has finished.
- **If the kept cave is damaged,** a new one starts, and the page says so.
- **If the browser won't hand it over,** or hasn't after ten seconds, a new one starts, which isn't kept. Only Replace writes over the old one, so this tab never offers *Keep this one*.
- **Only the tab that was opened last keeps its cave.** An older one says so, and takes over if you press *Keep this one* or Replace. It doesn't take over by itself, even once the other has closed.

### The page

- **Every button and line is whole, and covers no other,** and so is the key to the colors. That holds with fonts of 16 to 24 pixels, in windows from 320 wide and 640 high. Where room is short, the title and the subtitle are left out, and beside a line about the wall or keeping, so are the hint and the line about the keys. Toasts, tooltips and the open choices may lie over things.
- **Words are light on a solid, dark backing,** and stand out by 7 to 1 or more, even on Undo cut when it's disabled. That button has the Cave button's colors, and the words about keeping have the hint's. The key, the subtitle, the report, the hint and the line about the keys share one backing, which lets the pointer through and is no larger than each line.
- **If the GPU is lost, the world waits,** and comes back with its ghosts whole. Meanwhile you can let go of a tool or a fish, but can't start any work.

### How far the tests go

- They read the page's text, and look in the picture for fish, water, walls, ghosts, food, splashes, trails, crystals, the lantern, a bow wave, a patchwork's seams, a new stone's tracing, and a boulder's shape under the pointer and in the hand. Contrast is worked out from the style sheet's colors.
- Random play checks the stones, the cuts, the 100 cells and the wall's line against slow models, and that each moment is one that a file may hold. With an extreme value in any one of its parts, a file is refused, or else plays on and is still such a one. A saved cave is compared with its original for a minute of drips and tremors.
- The scripts in site/test drive the built page in Chromium. They stall a download and the browser's storage. They press the left button with the right, the middle and `E`, and the right with `E`, in every order. They try five fonts in 42 windows, with the wall's line put in by hand.
- Chambers and grottoes are tested in 24 caves, and were checked by hand in all 65,536. Holding Enter on Undo cut was only tried by hand.
- Nothing has been run on a real GPU, on a real touch screen or in any browser but Chromium.

## Limits

- *Keep this one* doesn't ask before it writes over the other tab's cave.
- In a narrow window, *Keep this one* can lie under a choice, so a double click could press it. At 320 by 640 it's partly under *Save to a file*.
- A kept cave that's damaged is written over by the new one.
- A page that the browser has frozen can neither keep nor warn, so that time is added to the two seconds.
- A boulder that's dropped where trapped fish leave it nothing to fill is gone.
- Undoing every cut can leave one open, if an earlier undo has sealed fish into it.
- An undone passage stays lit for as long as fish remember it, and a passage can light up before it's cut through.
- A click ends a press of `E`, so `Z` then works though `E` is still held.
- A system that doesn't report letting go of `E` while Cmd is down would leave the tool held. That hasn't been tried.
- The letter keys need a Latin layout.
- Things may overlap in a window under 640 pixels high.
- Very rarely, a fish dithers in a corner for a minute.
- Some 3% of caves have a stray pocket of sealed water.
- A file that's forged to be just inside the limits on files can take three seconds to open, and run at a frame a second until its stones have sunk and its wall has closed.
- Some work pauses the page. Measured by hand in Chromium, keeping takes some 10 ms from each of two frames, and a worker does the rest. If that hasn't answered in 400 ms, the page does it. That, saving, Replace and *Keep this one* take some 60 ms at once. Measured in Node, undoing a passage takes some 20 ms, and undoing a cut of all the cave's rock takes half a second.

## The code

It's in site/src. Start with rules/habitat.stet.

- rules/ has the cave, memories and moves, in whole numbers, and the claims about them. Each proofs/ folder has what only the prover needs.
- life/ has what the fish want, the stones, the food and the `Mend`, which is the wall that has yet to close. It can only change the rules' state through a `Habitat`. The claims about a whole step are on `World.step`, and those about the tools, undoing and tremors are on `Hand.apply`, `World.carve` and `Unrest.advance`.
- input/ turns the pointer and the keys into touches for hand.stet. Its press.stet says who holds the tool.
- keeping/ keeps the cave in the browser, starting from keeper.stet.
- cave_file.stet writes and reads a cave, and each part's `is_sound` says what a file may hold. The types in a file are recorded in saved/, so run `stet accept` after changing one.
- paint/ has the shaders, starting from picture.stet. The world runs on the CPU, so it survives the loss of the GPU.
- app.stet has the page and its loop.
- Each .tests file is named for what it covers, and testing/ has the helpers that they share.

The page uses Stet's look, icons, tooltips, toasts, dialog, popover, shortcuts, gestures and zoom buttons. It leaves out these parts:

- extra/zoomable's frame pans by the same drag that the tools need, and enlarges a finished picture where this one is drawn afresh.
- A menu for the Cave button would take the camera's arrow keys, and skip its items at a Tab.
- The file button in uploads would close with the popover before a file had been chosen.
- extra/undo goes back to a whole earlier value, where here the fish and the boulders have to carry on.
