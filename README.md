# Rain on a Facade
A pale stone building stands in a mill town, and fifty years pass in a minute. Soot settles all over it. Showers slant in on the wind, and thousands of films of water pick the soot up, run around whatever is in their way, and leave it where they dry. What the rain beats on stays pale, what it can't reach turns black, and green trails grow beneath the copper.

    stet run     # serves it at http://127.0.0.1:8080, for a browser that has WebGPU
    stet prove   # proves the rules
    stet test    # takes up to twenty minutes, since some tests draw on a GPU in software

`stet test --scripts` also runs test/right_drag.py, which needs Python 3.10 or later and Chromium.

## What you can do
- **Draw on the wall** while it ages: sills, cornices, gutters and pipes, copper plaques and medallions, garlands, rosettes, windows and freehand vines. Drag to size one, or tap for the usual size. Each tool has a key, except while "Go to year" or Cleaning has the focus, and Ctrl+Z undoes.
- **Cut a drip groove** under any ledge. The town hall's left wing has plain ledges and its right wing has grooves, so you can compare them.
- **Lead the water away** in gutters. One pours from its lower end, and several can be joined, as described below. It catches the drips that come down onto it, even where it sticks out beyond the wall. An upright pipe catches what falls into its top, and a drip that's blown across its side passes in front. Nothing else catches a drip, not even a deeper cornice.
- **Turn the wet wind,** and see the shadows lean and the windward corner wash clean.
- **Chisel a piece off,** which leaves a clean ghost, or **scrub** the wall into the street.
- **Pause, hurry or start clean,** slide between the new wall and the old, and start from a town hall, a chapel, a gallery or a blank wall.
- **Go to a year** from 0 to 100. The drawing ages from clean, with the present wind and Cleaning choice, as fast as the device allows, and pauses at the start of that year. Pause, Play or Faster ends the trip where it has got to. A clean start ends it at year 0, paused. Changing the design, the wind or the Cleaning choice begins it again. The Wash brush does nothing on the way, and its hint says so.
- **Have the building cleaned** every 5, 10 or 25 years, as described below.
- **Compare two versions** at the same age and in the same rain, as described below.
- **Come back to your own drawing.** When "Start from" replaces anything but an untouched building, that drawing is set aside, in place of any earlier one. Replacing a drawing by an identical one sets nothing aside. "My drawing" starts from it, clean and at year 0, as a step to undo. If that replaces another drawing of your own, the two change places. Undo and redo don't change what's set aside.
- **Look closer** with the wheel or two fingers. The right button drags the view.
- **Use the keyboard alone.** Tab to the picture, move the cursor with the arrows, and press Enter to begin and to end a stroke. At an edge, the cursor pushes the view along.

The years go on past fifty. Undo restores the design but not the stains. It's a picture of how stone weathers, and its rates were chosen by eye.

## Saving
- The design and the drawing that's set aside are saved in the browser at each change, and every tab has the same ones. A reload keeps both drawings, and forgets the stains and the steps to undo.
- If the browser has no room, the page goes on working, says that changes aren't saved, and tries again at each change. They last until a reload, or until another tab saves a change to the drawing.
- A drawing that's set aside and the one that replaces it are saved together or not at all. "Keep pinned" leaves the pinned design saved until they are. So with no room, a reload goes back to before the press.

This must always hold:
- No "Start from", "My drawing" or "Keep pinned" loses a saved drawing of your own, even with no room and a reload. The one exception is that the drawing that's set aside gives way to a newer one that really was replaced.

## Joining gutters
- Ends of gutters and pipes that are drawn within two cells of each other, across and down, are joined, in whatever order and direction they're drawn. An end that was straightened counts both where it was drawn and where it shows.
- Water goes on through a joint if any piece leads away level or downhill. Otherwise it's a dip, and brims over.
- No piece moves to meet another. An end that brings water to a joint is rounded off, and a piece that leads away from a little too high is deepened, since water never climbs.

This must always hold:
- Water in a run of joined gutters that goes downhill all the way leaves it only at the lower end.

## Cleaning
**Cleaning** is Never, or every 5, 10 or 25 years. The page opens with Never.
- As the year turns to a multiple of that number, the whole building is cleaned at once. Year 0 has no cleaning, and they go on past fifty. A trip to such a year ends just after its cleaning.
- Each cell loses four fifths of its soot and half of its green, give or take rounding. That goes to the pavement straight below, as with Wash. Water on the wall is left alone.
- Choosing cleans nothing by itself, and missed cleanings aren't made up. The panel names the next one, as in "Next: year 20", or none with Never.
- A new choice on the way to a year begins the trip again.
- The choice isn't saved or a step to undo, and each tab has its own. Start clean, "Start from" and Compare leave it as it is.

These must always hold:
- With Never, every wall ages by the weather alone, exactly as it did before there was a choice.
- Each cleaning happens exactly once, at the same moment, whatever the pace and however slow the device.
- A cleaning leaves no cell of the wall sootier or greener than it was.

## Comparing
Every design gets the same drops, so a change shows only where its water or shelter can reach. **Compare** pins a copy of the drawing, and starts both walls clean.
- The walls share the year, the pace and the wind. Start clean, Go to year, Wash and each cleaning act on both. The other tools, undo, redo and "Start from" change only the drawing, and "Start from" starts both clean.
- "Then and now" becomes a divider, with Pinned on its left and Current on its right. It stays in its place on the screen as you zoom, so drag the view to bring any part under it. During a stroke you see all of the current wall. Each comparison begins with the divider in the middle, and Differences off.
- If the drawing changes after any weather has fallen on it, the panel says that the comparison is unfair, until both next start clean. Undoing the change doesn't make it fair.
- **Differences** shows the current wall, orange where it's visibly sootier or greener than the pinned one, and blue where it's visibly less so. Where soot and green disagree, green decides. A cell that only one wall has isn't tinted. The panel gives four shares of the cells that are built in both, to the nearest 0.1%, and only none at all shows as 0.0%. The shares count soot and green apart, so a cell can be both sootier and less green.
- **A difference is visible** if one wall's stain hides at least 5 percentage points more of the stone's color in that cell than the other's does. An amount *a* hides *a*² / (*a*² + *h*²) of it, where *h* is 11,000 for soot and 5,400 for green, which is close to how they're painted. On clean stone, that takes the soot that settles in about four and a half years. More soot on what's already black doesn't count.
- **Green on glass counts as none,** on either wall, since the picture shows none there. A window is glass all over, bars and all, and so is a door's fanlight. Green on a door's wood does count.
- **Keep current** ends the comparison and discards the pinned design. It leaves "My drawing" alone, and the drawing's stains and year too. **Keep pinned** ends it, and starts from the pinned design by all the rules of "Start from".
- In a window of 1340 by 780, the Cleaning choice and both walls' shares of soot are in sight without scrolling, so long as Differences is off and no notice shows.
- The pinned design is saved like the drawing, and undo and redo don't touch it. A reload goes on comparing, from year 0. Tabs share it, so pinning in one starts both walls clean in the others.

These must always hold:
- The two walls have the same age and the same weather. Equal designs get exactly equal stains. So do different ones, more than three rows above the highest cell in which they've differed since they were clean.
- Going to a year gives exactly the walls that playing there from clean would.
- Each wall keeps the rules of soot, water and green by itself. Nothing passes between them.
- Green on glass never makes a tint or counts in a share.

## Limits
- Water runs off the ends of a grooved ledge, as on real ones. Of what comes down on top, about a third goes around a ledge 60 cells wide, and a tenth around one of 200.
- The street is as wide as the grid, so drips that are blown to its edge land there. In a strong wind they leave one dark blot.
- Washing counts as water carrying copper, so scrubbing or cleaning a trail greens the pavement below. Green that comes off dry stains nothing.
- Water moves along a gutter one cell at a step, so a long chain of them never empties between showers.
- A pipe is upright if it's drawn within a degree or so of that, which straightens it. One that leans further is a steep gutter, and catches drips on its upper side.
- Ends that are more than two cells apart, across or down, aren't joined, and may leak even if they touch.
- A level gutter that doubles back and ends inside another has no open end, so it brims over as a dip does.
- A pipe that's drawn on past the center line of a gutter, away from its ends, may pour through it.
- A piece stays where it is when what held it is chiseled off.
- A piece can be wholly hidden behind another, and Remove takes the one in front.
- A cell holds only so much soot. One that no rain reaches is full after about 450 years, long after it's black.
- Tabs share one drawing and one pinned design, but each has its own year, wind and Cleaning choice. "Start from" in one tab is a change of drawing in the others, and not a clean start.
- Two walls are twice the work, so a slow device may take longer over fifty years while comparing. If painting holds up a trip, the picture is painted less often on the way. A trip waits while its tab is hidden.

## The rules, and what's proved
The wall is a grid of 640 by 432 cells, and soot, copper and water are counted in whole numbers. A *film* is the water from one raindrop. A year is 72 *ticks*, and in each tick some soot settles, any rain falls, and every film takes three steps.

The rules below are proved for any design, wind and order of events. They say what happens when soot settles or water takes a step. That each tick really brings the soot, the rain and the three steps is only tested.

**Soot that has landed is always on the wall, in the runoff or in the street.**
- The three add up exactly to all that has landed, through rain, scrubbing, cleaning and rebuilding. None of the wall's share is on a cell of open air.
- The three percentages that are worked out for the panel add up to 100 once any soot has landed, and each is within 0.1 of the truth.
- Soot settles on the built cells in turn, and each gets its share unless it's full.
- A film lifts some of the loose soot that it's on, unless there's only a trace of either, or it can carry no more.
- As water runs, soot only passes between a cell and the films that are on it. A film that dries up leaves all its soot there, unless that cell is full. Where several films share a cell, that's only proved of the last of them.
- Running water gives the street below a column just the soot of the films that land or dry up in that column. Soot that flakes, or is scrubbed, cleaned off or built over, falls straight down, and none ever leaves the street.
- Rebuilding cleans the cells that it changes, and leaves the stains on all the others as they were.

**Water leaves the wall at a drip groove, and clings around a plain ledge.**
- A film that's on the wall starts to fall if it's on a groove or has run off into the air, and at no other time.
- It's only taken away when it reaches the street, which from the wall is only from the last row, or when it has dried up. At each step on the building it loses some water, but no more than that surface can drink.
- On the wall, it never jumps a cell or climbs. Under a plain ledge it creeps along the underside or goes on down. On stone, glass, wood and copper it runs down, unless what's below stands further out.
- No gutter holds it still, or sends it to and fro forever. That a gutter keeps its water until the lower end is only tested.
- Once it has left, it drops steadily with all that it carries, and marks no cell on the way.
- It lands in the first gutter that it comes down onto, and never comes back in any other way. Coming down onto a gutter means meeting its top edge, or entering from its *mouth*, the strip of cells just over its upper side. Where the mouths are is only tested.

**Green appears only where water has carried copper.**
- A cell only turns greener while a film is on it that has copper in it, or is taking some up.
- A film that crosses copper takes some along. While it has more than a trace, each cell that it wets turns greener, up to a limit. Running water never takes green off.
- The pavement below a column only turns greener by the copper in the films that land there wet, or by green that's scrubbed or cleaned off right above it. Green that comes off dry, because it's chiseled off, built over or too thick to hold, stains nothing.
- A film starts with no copper, and only gains some while it's on copper. So a building that has none makes no green. All that has dissolved is on the wall, in the runoff or in the street, or has come off dry.

**The building is cleaned once as each chosen year turns.**
- A tick is the weather, and then one cleaning of each wall if the year has just turned to a multiple of the chosen number. At any other tick, and always with Never, it's the weather alone.
- A cleaning takes four fifths of each cell's soot and half of its green to the street below its column, give or take rounding. It leaves no cell sootier or greener, and leaves the water as it was.
- The year that's worked out for "Next" is that of the first cleaning still to come. There is always one, unless the choice is Never.

**Two walls stand in the same weather, and a trip is the same as playing.**
- The two walls are always the same age. A tick, or a touch of the brush, does to each just what it would do to that wall alone, with the one wind and Cleaning choice. So each keeps all the rules above, and nothing passes between them.
- A design that's compared with itself has exactly the same stains and water on both walls, until the drawing is changed.
- Changing the drawing doesn't touch the pinned wall. It makes the comparison unfair if, and only if, a tick has passed since the walls started clean. That nothing else makes it unfair, and that it stays so until a clean start, is only tested. Ending the comparison leaves the current wall as it was.
- All the way to a year, each wall is exactly as if it had been played from clean with that wind and Cleaning choice, whatever was done before or on the way. A trip goes one tick at a time, and ends just at the start of its year.
- A raindrop's splash takes no soot from below it. But the wider rule, that a change leaves the stains alone more than three rows above it, is only tested.

**The differences are those of the two walls.**
- Each cell's tint and the four counts follow the rules under "Comparing", given what counts as visible. Taking green on glass as none, a cell is never orange unless it has more soot or green, nor blue unless it has less, and no more cells are counted as greener or less green than really are. Beyond that, what counts as visible is only tested.
- Each share is rounded to the nearest 0.1%, but even a single cell shows as 0.1%.

The proofs start from a grid of cells that's already built, and stop at the numbers that the picture and the panel are drawn from. They don't rule out a panic: an index or a sum that the compiler can't show to be safe is checked as the page runs.

## What's only tested
- How much soot and copper water lifts.
- That it gets past obstacles and leans with the wind, and that a single gutter takes it to its lower end, or brims over in a dip or at the grid's edge.
- That runs and forks of joined gutters let water out only at the lower end, from every cell of them, on ones that are drawn at random.
- That a drawn gutter has its mouth in the right cells. So it catches drips at any slope or wind, even where a pipe crosses it, and an upright pipe's side catches none.
- That it finds its way to the street from all over the wall, on designs that are drawn at random.
- That it's gone soon after a shower, on the four buildings and with gutters that dip or reach the grid's edge. Water moves one cell at a step, so a gutter across the whole wall, or a chain of them, can still be draining when the next shower begins.
- That a drawn ledge has its groove or its plain underside in the right cells, with no gap at any slope or wind, and that the cells follow the drawing as it's changed.
- That a stroke only builds what's fixed to the building, and does nothing from beyond the grid.
- Where the rain lands, what its splash lifts, what shelters from it, and that fifty years take 3,600 ticks and leave washed shoulders, black shadows and green trails. A device that can't keep up takes more than a minute.
- That different designs get the same drops, and the same stains more than three rows above their highest difference, on designs that are drawn at random, with changes, winds and scrubbing on the way.
- That each of the four buildings has the share of soot at year 50 that it had before the rain was made the same, to within half a point.
- That the page takes whole ticks with the chosen cleaning, so that a pace, a pause or a slow device changes nothing. The tests read the wall's share of soot for that, and not every cell. That the choice belongs to its tab, and that the panel fits a window of 1340 by 780 in the tests' fonts.
- Which controls start the walls clean, and begin or end a trip or a comparison, and how the pinned design is saved and shared by tabs. A test's clock stands still during a frame, so that the page responds during a trip has only been tried by hand.
- That no saved drawing is lost, through presses and strokes that are chosen at random, with Chromium's own storage filled.
- The tools, undo and redo, saving, setting a drawing aside, zooming and dragging the view, the keyboard, the panel and the picture. The tests open the page on a GPU, and look for the stone, the stains on the wall and the pavement, the water, the town and the people. It hasn't been run on a real GPU or a real phone.

## The code
It's all in site/src. The water is moved on the CPU, and the GPU paints it. There are no images.

| | |
|-|-|
| The rules | Start with wall.stet. film.stet moves the water, contact.stet trades soot with the stone, and stain.stet keeps the totals. laws.stet says what one step may do to a film, for the claims. |
| The weather | world.stet steps everything, by weather.stet and rain.stet. |
| The cleaning | cleaning.stet says when it's due, walls.stet does it at that tick, and wall.stet says what it takes off. |
| The comparison | walls.stet ages the two worlds together and takes them on trips. differences.stet finds where they differ, and tints.stet paints that. |
| The design | piece.stet, shapes.stet and carvings.stet give the shapes, which both the water and the picture use. joints.stet joins the gutters, design.stet builds them into cells, and stroke.stet draws them. |
| The picture | scene.stet draws from far to near. elevation.stet lights the clean building, and facade.stet stains it. |
| The page | app.stet runs the frames, drawing.stet keeps and saves the design and those that are set aside and pinned, studio.stet has the rest of the state, and panel.stet, toolbox.stet, comparison.stet and picture.stet are the views. |

The page uses Stet's look, icons, tooltips, shortcuts, undo and gestures, and the rules and buttons of extra/zoomable. It leaves that package's `Zoomable` view, which would take the drag that draws, and would enlarge the canvas's pixels where the camera draws more detail. It leaves extra/panes, whose divider would take the strokes that begin under it, so the divider is a slider, as "Then and now" is. It leaves extra/data_table too, since the panel's few shares are labeled figures, with nothing to sort or select. Cleaning is the browser's own select, since its options are plain text.
