# Rain on a Facade
This page shows an architecture student how a clean design will age. She draws ledges, carvings, copper and gutters on a pale stone building, and fifty years pass in a minute. Soot settles all over it. Showers slant in on the wind, and thousands of films of water pick the soot up, run around whatever is in their way, and leave it where they dry. What the rain beats on stays pale, what it can't reach turns black, and green trails grow beneath the copper.

It's a picture of how stone weathers, and its rates were chosen by eye.

## Running it
    stet run     # serves it at http://127.0.0.1:8080, for a browser that has WebGPU
    stet prove   # proves the claims
    stet test    # takes up to twenty minutes, since some tests draw on a GPU in software

`stet test --scripts` also runs test/right_drag.py, which needs Python 3.10 or later and Chromium.

### An example: what does one drip groove do?
A first visit opens on the town hall, whose left wing has plain ledges and whose right wing has grooved ones. Leave the wind and Cleaning as they are.

1. Press **Compare**, which pins a copy of the building.
2. Pick **Drip groove**, and tap the sill under the lowest window at the far left. The next step mends any warning that the comparison is unfair.
3. Leave 50 in **Go to year**, and press **Go**. Both walls age from clean, and pause at year 50.
4. Turn on **Differences**.

The wall under that sill is orange, because water no longer washes it. Sootier is 0.9%, Less sooty is 0.1%, and Greener and Less green are 0.0%. The pinned wall holds 35.0% of its soot, and the current one 35.1%. Turn Differences off to use the divider, and slide it across the sill to see each version.

## The rules
The wall is a grid of 640 by 432 *cells*, and soot, copper and water are counted in whole numbers. A *film* is the water from one raindrop. A year is 72 *ticks*, and in each tick some soot settles, any rain falls, and every film takes three steps. A *trip* is the way to a year that's asked for in "Go to year".

### What must always hold
1. Soot that has landed is always on the wall, in the runoff or in the street.
2. Water leaves the wall at a drip groove, and clings around a plain ledge.
3. Green stains appear only where water has carried copper.
4. Water in a run of joined gutters that goes downhill all the way leaves it only at the lower end.
5. Each cleaning happens exactly once, at the same moment, whatever the pace and however slow the device. With Never, a wall ages by the weather alone.
6. A cleaning leaves no cell of the wall sootier or greener than it was.
7. Going to a year gives exactly the walls that playing there from clean would.
8. Two walls that are compared have the same age and the same weather. Each keeps rules 1 to 3 by itself, and nothing passes between them.
9. Equal designs get exactly equal stains. So do different ones, more than three rows above the highest cell in which they've differed since they were clean.
10. Green on glass never makes a tint or counts in a share.
11. No "Start from", "My drawing" or "Keep pinned" loses a saved drawing of your own, even with no room and a reload. The one exception is that the drawing that's set aside gives way to a newer one that really was replaced.

### Drawing
- You can draw while the wall ages. The tools make sills, cornices, gutters and pipes, copper plaques and medallions, garlands, rosettes, windows and freehand vines. Drag to size a piece, or tap for the usual size. A stroke only builds what touches the building, and does nothing from beyond the grid.
- Drip groove cuts or fills the groove under any ledge. Wash scrubs the wall into the street.
- Remove chisels off the piece in front, which may have hidden another, and leaves a clean ghost. Whatever that piece held stays where it is.
- Undo, or Ctrl+Z, goes back as many as 200 steps. It restores the design but not the stains.
- Each tool has a key, which works unless "Go to year" or Cleaning has the focus. To draw with the keyboard alone, tab to the picture, move the cursor with the arrows, and press Enter to begin and to end a stroke. At an edge, the cursor pushes the view along.
- The wheel or two fingers zoom, and the right button drags the view.

### Water and gutters
- The wet wind leans the shadows, and washes the windward corner clean. The street is as wide as the grid, so drips that are blown to its edge land there, and in a strong wind they leave one dark blot.
- Water runs off the ends of a grooved ledge, as on real ones. Of what comes down on top, about a third goes around a ledge 60 cells wide, and a tenth around one of 200.
- A gutter pours from its lower end. Water moves along it one cell at a step, so a very long gutter, or a chain of them, can still be draining when the next shower begins.
- A gutter catches the drips that come down onto it, even where it sticks out beyond the wall. An upright pipe catches what falls into its top, and a drip that's blown across its side passes in front. Nothing else catches a drip, not even a deeper cornice.
- A pipe that's drawn within a degree or so of upright is straightened. One that leans further is a steep gutter, and catches drips on its upper side.
- Ends that are drawn within two cells of each other, across and down, are joined, in whatever order and direction they're drawn. An end that was straightened counts both where it was drawn and where it shows. Ends that are further apart may leak even if they touch.
- Water goes on through a joint if any piece leads away level or downhill. Otherwise the joint is a dip, and brims over. So does a level gutter that doubles back and ends inside another, since it has no open end.
- No piece moves to meet another. An end that brings water to a joint is rounded off, and a piece that leads away from a little too high is deepened, since water never climbs.
- A pipe that's drawn on past the center line of a gutter, away from its ends, may pour through it.

### Time
- You can pause, play, go faster or start clean, and "Then and now" slides between the new wall and the old.
- The years go on past fifty. A cell holds only so much soot, and one that no rain reaches is full after about 450 years, long after it's black.
- A trip goes to a year from 0 to 100. The drawing ages from clean, with the present wind and Cleaning choice, as fast as the device allows, and pauses at the start of that year, just after any cleaning.
- Pause, Play or Faster ends a trip where it has got to, and a clean start ends it at year 0, paused. Changing the design, the wind or the Cleaning choice begins it again. Wash does nothing on the way, and its hint says so.
- A slow device may take more than a minute over fifty years, above all with two walls. If painting holds up a trip, the picture is painted less often on the way. A trip waits while its tab is hidden.

### Cleaning
- Cleaning is Never, or every 5, 10 or 25 years. As the year turns to a multiple of that number, the whole building is cleaned at once. Year 0 has no cleaning, and the cleanings go on past fifty.
- Each cell loses four fifths of its soot and half of its green, give or take rounding. Water on the wall is left alone.
- What Wash or a cleaning takes off goes to the pavement straight below. Both count as water carrying copper, so they can turn it green. Green that comes off dry stains nothing.
- Choosing cleans nothing by itself, and missed cleanings aren't made up. The panel names the next one, as in "Next: year 20", unless the choice is Never.
- The page opens with Never. The choice isn't saved or a step to undo, and Start clean, "Start from" and Compare leave it as it is.

### Comparing
- Compare pins a copy of the drawing, and starts both walls clean. Every design gets the same drops, so a change shows only where its water or shelter can reach.
- The walls share the year, the pace and the wind. Start clean, Go to year, Wash and each cleaning act on both. The other tools, undo, redo and "Start from" change only the drawing, and "Start from" starts both clean.
- "Then and now" becomes a divider, with Pinned on its left and Current on its right. It stays in its place on the screen as you zoom, so drag the view to bring any part under it. During a stroke you see all of the current wall. Each comparison begins with the divider in the middle, and Differences off.
- If the drawing changes after any weather has fallen on it, the panel says that the comparison is unfair, until both walls next start clean. Undoing the change doesn't make it fair.
- Differences disables the divider and shows the current wall, orange where it's visibly sootier or greener than the pinned one, and blue where it's visibly less so. Where soot and green disagree, green decides. A cell that only one wall has isn't tinted.
- The panel then gives four shares of the cells that are built in both, to the nearest 0.1%, and only none at all shows as 0.0%. They count soot and green apart, so a cell can be both sootier and less green.
- A difference is visible if one wall's stain hides at least 5 percentage points more of the stone's color in that cell than the other's does. An amount *a* hides *a*² / (*a*² + *h*²) of it, where *h* is 11,000 for soot and 5,400 for green, which is close to how they're painted. On clean stone, that takes the soot that settles in about four and a half years. More soot on what's already black doesn't count.
- Green on glass counts as none, on either wall, because the picture shows none on a pane. A window's bars do show some, but the whole window counts as glass, and so does a door's fanlight. Green on a door's wood does count.
- "Keep current" ends the comparison and discards the pinned design. It leaves "My drawing" alone, and the drawing's stains and year too. "Keep pinned" ends it, and starts from the pinned design by all the rules of "Start from".
- In a window of 1340 by 780, the Cleaning choice and both walls' shares of soot are in sight without scrolling, so long as Differences is off and no notice shows.

### Starting over, and saving
- "Start from" begins a town hall, a chapel, a gallery or a blank wall, clean and at year 0, as a step to undo. If that replaces anything but an untouched building, the drawing is set aside, in place of any earlier one. Replacing a drawing by an identical one sets nothing aside.
- "My drawing" starts from the one that's set aside in the same way, so two drawings of your own change places. Undo and redo don't change what's set aside or pinned.
- The drawing, the one that's set aside and the pinned one are saved in the browser at each change. A reload keeps all three, so it goes on comparing, from year 0. It forgets the stains and the steps to undo.
- Tabs share those three designs, but each has its own year, wind and Cleaning choice. Pinning in one tab starts both walls clean in the others. "Start from" in one is only a change of drawing in the others.
- If the browser has no room, the page goes on working, says that changes aren't saved, and tries again at each change. They last until a reload, or until another tab saves a change to the drawing.
- A drawing that's set aside and the one that replaces it are saved together or not at all, and "Keep pinned" leaves the pinned design saved until they are. So with no room, a reload goes back to before the press.

## What's proved
These hold for any design, wind and order of events. The proofs start from cells that are already built, and stop at the numbers that the picture and the panel are drawn from. They don't rule out a panic: an index or a sum that isn't shown to be safe is checked as the page runs.

- **Soot adds up exactly (rule 1),** and none is on a cell of open air. The panel's three percentages add up to 100 once any has landed, and each is within 0.1 of the truth.
- **Soot moves only in these ways.** It settles on each built cell in turn, unless that's full. A splash takes none from below. A film lifts some from the cell that it's on, unless there's only a trace of soot or water, or it can carry no more. A film that dries up leaves all its soot on its cell, unless that's full, though this is only proved of the last film there. Otherwise a film's soot goes to the street below where it ends. Soot that flakes, or is washed, cleaned or built over, falls straight down, and none leaves the street. Rebuilding cleans just the cells that it changes.
- **A film starts to fall at a groove or in open air, and nowhere else (rule 2).** On the wall it never jumps or climbs. It creeps along under a plain ledge or goes on down, and no gutter traps it. Anywhere else it runs down, unless what's below stands further out. Each step on the building costs it some water, but no more than the surface can drink, and it's only taken away when it's dry or in the street.
- **A drip falls steadily with all that it carries, and marks nothing.** It only comes back by landing in the first gutter that it comes down onto, by the top edge or from the *mouth*, the strip of cells just over that.
- **A cell only turns greener under a film that has copper or is taking some up (rule 3).** A film starts with none, only gains any on copper, and always takes some along from there. With more than a trace it greens each cell that it wets, up to a limit, and it never takes green off. The pavement only turns green by films that land there wet, or by Wash or a cleaning right above. All the copper that has dissolved is accounted for.
- **A tick is the weather, and then one cleaning if that's due (part of rule 5).** A cleaning takes off what "Cleaning" says, and leaves no cell sootier or greener **(rule 6).** "Next" is worked out as the first one still to come.
- **All the way to a year, each wall is as if it had been played from clean (rule 7),** and a trip ends just at the start of its year.
- **Two walls are the same age, and a tick or Wash does to each what it would do to that wall alone (rule 8).** A design that's compared with itself has the same stains and water on both **(part of rule 9).** Changing the drawing leaves the pinned wall alone, and makes the comparison unfair just if a tick has passed. Ending the comparison leaves the current wall alone.
- **The tints, the four counts and their rounding are as "Comparing" says,** given what counts as visible. Taking green on glass as none **(rule 10),** no cell is orange unless it has more soot or green, nor blue unless it has less, and no more cells are counted as greener or less green than really are.

## What's only tested
- The tests check that each tick brings the soot, the rain and the three steps, where the rain lands, and how much water lifts. They have each building's exact soot and green at year 50.
- They check that the cells follow the drawing, with each groove, underside and mouth in its place at any slope, and that a stroke only builds what's fixed to the building.
- They check that water gets past obstacles, leans with the wind, finds the street on random designs, and is gone soon after a shower.
- **Rule 4** is tested on single gutters, and from every cell of random runs and forks.
- **The rest of rule 5,** that a pace, a pause or a slow device changes nothing, is tested by the wall's share of soot, and not in every cell.
- **The rest of rule 9** is tested on random designs, with changes, winds and washing on the way. What counts as visible is only tested too, and so is that only a change makes a comparison unfair, until a clean start.
- **Rule 11** is tested by random presses and strokes, with Chromium's own storage filled.
- Everything on the page is only tested: the tools, undo, saving, tabs, the view, the keyboard, the panel, the picture, and which controls start the walls clean or begin or end a trip or a comparison.

That the page responds during a trip has only been tried by hand. Nothing has been run on a real GPU or a real phone.

## The code
It's all in site/src. The water is moved on the CPU, and the GPU paints it. There are no images.

| Part | Files |
|-|-|
| The wall | Start with wall.stet. film.stet moves the water over relief.stet's cells, contact.stet trades soot with the stone, and stain.stet keeps the totals. |
| The weather | world.stet steps everything, by weather.stet and rain.stet. |
| The cleaning | cleaning.stet says when it's due, walls.stet does it at that tick, and wall.stet says what it takes off. |
| The comparison | walls.stet ages the two worlds together and takes them on trips. differences.stet finds where they differ, and tints.stet paints that. |
| The claims' words | laws.stet says what one step may do to a film, and outcomes.stet what becomes of a world that's alone. Neither runs. |
| The design | piece.stet has what's drawn, and stroke.stet draws it. joints.stet joins the gutters, which gives built.stet's items, and design.stet builds those into cells. shapes.stet, carvings.stet and gutter.stet give the shapes, which both the water and the picture use. |
| The picture | display.stet keeps a GPU, and scene.stet draws from far to near. elevation.stet lights the clean building, and facade.stet stains it. |
| The page | app.stet runs the frames, by pacing.stet. drawing.stet keeps the drawing and those that are set aside and pinned, and saving.stet saves them. studio.stet has the rest of the state. panel.stet, toolbox.stet, comparison.stet and picture.stet are the views. |
| The tests | A module's tests are beside it, as in wall.tests. gutter.tests has how drawn gutters carry water, joints and all, and trips.tests has going to a year on the page. What tests share is in helpers.tests for the rules, and in page_helpers.tests, canvas_helpers.tests and storage_helpers.tests for the page. |

The page uses Stet's look, icons, tooltips, shortcuts, undo and gestures, and the rules and buttons of extra/zoomable. It leaves that package's `Zoomable` view, which would take the drag that draws, and would enlarge the canvas's pixels where the camera draws more detail. It leaves extra/panes, whose divider would take the strokes that begin under it, so the divider is a slider, as "Then and now" is. It leaves extra/data_table too, since the panel's few shares are labeled figures, with nothing to sort or select. Cleaning is the browser's own select, since its options are plain text.
