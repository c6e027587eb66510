# The Remembered Cave

Some 2,300 blind fish learn a flooded cave by the pressure of their own swimming. You see what they remember, and the rest is dark. Move a boulder, and its violet ghost stays behind. The fish part around it, turn gold as they stop to inspect its rim, and slowly wear it away. The longer they've known a rock, the longer its ghost lasts.

    stet run     # serves it at http://127.0.0.1:8080, for a browser that has WebGPU
    stet prove
    stet test    # takes some minutes, as the page's tests draw with a software GPU

## What you can do

| Key | Tool | |
|-|-|-|
| 1 | Stone | Drag a boulder, or press the water to add one. Drop it on the rock to be rid of it. |
| 2 | Carve | Cut a passage. Three sealed grottoes are lined with crystals, which show once a fish has found their water. |
| 3 | Food | Scatter crumbs. Fish follow the scent, glow green when fed, and settle where they ate. |
| 4 | Follow | Press a fish to see its own patchwork of places. Choose any tool to let it go. |

The pointer is a dim lantern, which shows the real cave around it. Zoom with the wheel, a pinch, or `+`, `-` and `0`. Pan with the right button, two fingers or the arrow keys. Left alone, the cave drips food, and tremors shift its boulders.

## The rules

The cave is 320 cells by 200, and a *place* is a square of 5 by 5.

**Proved,** however the fish are steered and whatever you do:

- **No fish is ever in real rock, or swims through it,** even across a corner, and rock is never put on a fish. A fish counts as one point, just behind its nose, so its drawn tail may overlap a wall.
- **A fish corrects its memory only within 4 cells.** When it senses, it learns the truth about every cell that near. Any other belief stays as it was, except that it may forget a cell that's over 50 away. Swimming, carving, stones and other fish change nothing in its memory.
- **A fish never enters a cell that it remembers as rock,** so it has to check again first. A move is made just when neither real nor remembered rock is in the way, and it stays on the grid.
- **The tally that the cave is painted from is exact.** For each cell, it has the number of fish that remember rock, and the number that remember water.

**A memory holds 144 places.** That's the size of its arrays, and a test shows that a tour of the whole cave leaves just that many.

**Only tested:**

- Fish swerve well ahead of a remembered rock, swim faster in water that they know, and inspect changes.
- A fresh ghost is a hole in the shoal. If its boulder stood for 30 seconds or more, then over its first ten seconds it holds, on average, at most a third as many fish as open water, unless there's food in or beside it. It then fills, and dissolves unaided within some five minutes.
- No fish is told where a ghost is. A lone fish swims just as if the rock still stood, until it senses that it has gone.
- The chambers are joined and the grottoes sealed, in a sample of 24 caves.
- A grotto's crystals show only while the memory that's painted, the shoal's or the followed fish's, holds some of the water that the grotto began with. Until then its lining is plain rock, even beside a passage that you've carved.
- Stones, carving, food, tremors, the camera and the tools.
- The picture. Tests look in it for fish, water, walls, ghosts, lifted stones, food, splashes, trails, crystals and the lantern, and read the page's text.
- The key to the colors is whole and uncovered in windows from 320 to 1,280 pixels wide, and has light words on a solid, dark backing.

A fish that finds rock gone stops short and edges back as it inspects, and keeps clear of that spot for 12 to 35 seconds before it goes back and ventures in. It noses up to a new stone, and then keeps clear for 50. The smell of food overcomes both. Other fish feel only the water that it moves.

The fishes' bow waves, the seams of a patchwork, and the outlines on a stone that's new or under the pointer have only been checked by eye. Nothing has been run on a real GPU.

The painting isn't the bare tally. Votes for rock count for more than those for water, the real shoreline sharpens remembered walls, and the middle of a boulder or a ghost, which no fish can feel, is filled in from its rim.

## The code

It's in site/src. Start with rules/habitat.stet.

- rules/ has the cave, memories and moves, in whole numbers, and all of the claims.
- life/ has what the fish want, and the stones and food. It can only change the rules' state through a `Habitat`.
- paint/ has the shaders, starting from picture.stet. The world runs on the CPU, so it survives the loss of the GPU.
- The rest is the page and its controls.

The page uses Stet's look, icons, tooltips, toasts, shortcuts, gestures and zoom buttons. It leaves out extra/zoomable's frame, because that pans by the same drag that the tools need, and enlarges a finished picture where this one is drawn afresh.
