# Reviews

## 2027-01-09, of 82cd291
I drove the built page in Chromium with a software GPU, and ran the rules from tests that I didn't commit. Places are cells, as (column, row), and the wind is the opening one.

**On the page** I tried the ticket's cases 2 and 5, choosing a cleaning at year 12, a trip to year 100, odd text in "Go to year", and Wash, Compare and either Keep during a trip. I also tried two tabs, a frozen tab, the Back button, restarting the browser, full storage, chiseling through 680 lengths of vine, a phone's screen both ways up, and a window with no room for the picture. **In the rules** I checked every cell at twelve cleanings in each of the strongest winds, a trip against play, 500 years on the chapel, and some 400 joints between two gutters. Nothing panicked, the soot always added up, and I found nothing wrong with cleaning. I had no real GPU or phone.

### Bugs
**1. A gutter that runs downhill all the way loses its water where the slope eases.**
- **Input:** On Blank, drag a plaque from (200, 120) to (260, 160). Drag a gutter from (180, 180) to (300, 200), another from there to (420, 208), and a pipe from there to (420, 440). Go to year 50.
- **Right answer:** The water goes down the pipe, and the wall below the gutters has no green. README.md says that a gutter pours from its lower end, and brims over where two meet in a dip. These meet end to end with no dip, and are painted as one unbroken run. With a single gutter from (180, 180) to (420, 208), all the pavement's green is at the pipe's foot.
- **What it did:** The first gutter's water pours out at the joint, and leaves a green and black streak from (300, 204) to the street. None of the green reaches the pipe. In columns 180 to 399, the wall from row 215 down has 3,340,192 of green and the pavement 258,793, where the single gutter gives 0 and 0.
- **How often:** Of 162 joints where a gutter leads on into a gentler one, leftward or rightward, 98 leaked. None leaked where it led into a steeper one or a pipe.

**2. "Keep pinned" loses the drawing that's set aside, even when it replaces nothing.**
- **Input:** On Blank, add a plaque. Press Gallery, which sets that drawing aside. Add a sill to the gallery, and reload. Press Compare, change nothing, and press "Keep pinned". Then press "My drawing".
- **Right answer:** The blank wall with its plaque. README.md sets a drawing aside when it's replaced, and this one wasn't: it's still on the wall, and there isn't even a step to undo. "Keep current" keeps the very same design.
- **What it did:** "My drawing" gives the gallery with its sill, which is now saved twice. The wall with the plaque is gone for good, with no warning, and Undo is disabled.

### For the owner to decide
- **Should green on glass count as a visible difference?** On Blank, drag a window from (240, 170) to (400, 330), press Compare, drag a plaque from (270, 120) to (370, 160), and go to year 50. Differences paints broad orange trails down the panes and counts them as Greener, but the picture shows no green on glass, only on the thin bars. That follows README.md's measure, which takes every cell for stone.
- **With no room in the browser, should "Start from" overwrite a drawing that's already saved?** I filled the storage and pressed Blank. The blank wall was small enough to be saved over my drawing, and there was no room to set mine aside. The page said that changes couldn't be saved, but after a reload even the version from before the storage filled was gone.

## 2027-01-09, a second look, of 59fd9ea
The code is the same as above, so that review's bugs and questions still stand. I looked where it didn't, by the same means. Places and the wind are as above.

**On the page** I tried the shortcuts with the focus on sliders, fields and buttons that go away, double clicks on Compare and either Keep, two mouse buttons at once, a long press, a pinch, a cancelled touch, turning a phone during a stroke, two tabs drawing at once, 210 strokes with undo and redo, blocked storage, storage that fills and then has room, an untouched chapel and a vine through a reload, eight window sizes, dark mode, the divider at both ends, and the GPU's memory over many changes. **In the rules** I tried some 1,300 layouts of gutters and pipes (forks, branches, offset pipes, and ends that miss by a few cells), and grooved sills at five slopes in three winds, which keep close to the shares in README.md's Limits. Nothing panicked, and no drawing was lost. I had no real GPU or phone.

### Bugs
**1. Where two gutters meet over a downpipe, one of them can miss the pipe altogether.** It's a small one, since the streak runs right beside the pipe. It's like the first bug above, but here the water leaks on its way into a pipe, which that review never saw.
- **Input:** On Blank, drag a plaque from (230, 130) to (280, 170). Drag gutters from (200, 188) and from (400, 188) to (300, 200), and a pipe from (302, 200) to (302, 440). Go to year 50. The pipe is two cells off center, which is three pixels in a window of 1340 by 780.
- **Right answer:** Both gutters drain into the pipe. Its top covers the point where they meet, and the three are painted as one fork. The left gutter does drain into this very pipe if the right one isn't drawn, and also if the pipe is at column 300.
- **What it did:** The left gutter pours out just short of the pipe, and leaves a green and black streak down the stone beside it. From row 210 down, the wall left of the pipe has 6,550,063 of green, and the pipe has none. Without the right gutter, that wall has none, and the pipe has 6,352,756.
- **How often:** Of 300 forks whose ends were each off by up to two cells, 22 leaked. None leaked where the ends met exactly, or with only one gutter.
