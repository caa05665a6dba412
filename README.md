# Rain on a Facade
A pale stone building stands in a mill town, and fifty years pass in a minute. Soot settles all over it. Showers slant in on the wind, and thousands of films of water pick the soot up, run around whatever is in their way, and leave it where they dry. What the rain beats on stays pale, what it can't reach turns black, and green trails grow beneath the copper.

    stet run     # serves it at http://127.0.0.1:8080, for a browser that has WebGPU
    stet prove   # proves the rules
    stet test    # takes a few minutes, since some tests draw on a GPU in software

## What you can do
- **Draw on the wall** while it ages: sills, cornices, gutters and pipes, copper plaques and medallions, garlands, rosettes, windows and freehand vines. Drag to size one, or tap for the usual size. Each tool has a key, and Ctrl+Z undoes.
- **Cut a drip groove** under any ledge. The town hall's left wing has plain ledges and its right wing has grooves, so you can compare them.
- **Lead the water away** in gutters. One pours from its lower end, and brims over where two meet in a dip.
- **Turn the wet wind,** and see the shadows lean and the windward corner wash clean.
- **Chisel a piece off,** which leaves a clean ghost, or **scrub** the wall into the street.
- **Pause, hurry or start clean,** slide between the new wall and the old, and start from a town hall, a chapel, a gallery or a blank wall.
- **Look closer** with the wheel or two fingers. The right button drags the view.

The years go on past fifty. Undo restores the design but not the stains, and a reload forgets both. It's a picture of how stone weathers, and its rates were chosen by eye.

## The rules, and what's proved
The wall is a grid of 640 by 432 cells, and soot, copper and water are counted in whole numbers. These are proved of the simulation, for any design, wind and order of events.

**Soot that has landed is always on the wall, in the runoff or in the street.**
- The three add up exactly to all that has landed, through rain, scrubbing and rebuilding. None of the wall's share is on a cell of open air.
- The three percentages that are worked out for the panel add up to 100 once any soot has landed, and each is within 0.1 of the truth.
- When its turn comes, each built cell gets its share of soot, up to a limit. A film that dries up leaves all its soot on its last cell, unless that cell is full.
- Rebuilding cleans the cells that it changes, and leaves the stains on all the others as they were.

**Water leaves the wall at a drip groove, and clings around a plain ledge.**
- A film that's on the wall starts to fall if it's on a groove or has run off into the air, and at no other time.
- On the wall, it never jumps a cell or climbs. Once it has left, it never comes back, and it marks no cell.

**Green appears only where water has carried copper.**
- A cell only turns greener while a film is on it that has copper in it, or is taking some up.
- A film only gains copper while it's on copper, and all that has dissolved is on the wall, in the runoff or in the street.

## What's only tested
- That the water gets anywhere: it runs down, lifts soot, goes around obstacles, follows a gutter to its lower end and dries up. The proofs would hold of water that stood still.
- That a drawn ledge has its groove or its plain underside in the right cells, with no gap at any slope. Water can still run off the ends of a grooved ledge, as it does on real ones.
- Where the rain lands, what shelters from it, and that fifty years take 3,600 ticks and leave washed shoulders, black shadows and green trails. A device that can't keep up takes more than a minute.
- The tools, the panel and the picture. The tests open the page on a GPU, and look for the stone, the stains, the water, the town and the people. It hasn't been run on a real GPU or a real phone.

## The code
It's all in site/src. The water is moved on the CPU, and the GPU paints it. There are no images.

| | |
|-|-|
| The rules | Start with wall.stet. film.stet moves the water, contact.stet trades soot with the stone, and stain.stet keeps the totals. |
| The weather | world.stet steps everything, by weather.stet and rain.stet. |
| The design | piece.stet, shapes.stet and carvings.stet give the shapes, which both the water and the picture use. design.stet builds them into cells, and stroke.stet draws them. |
| The picture | scene.stet draws from far to near. elevation.stet lights the clean building, and facade.stet stains it. |
| The page | app.stet runs the frames, studio.stet has the state, and panel.stet, toolbox.stet and picture.stet are the views. |

The page uses Stet's look, icons, tooltips, shortcuts, undo and gestures, and the rules and buttons of extra/zoomable. It leaves that package's `Zoomable` view, which would take the drag that draws, and would enlarge the canvas's pixels where the camera draws more detail.
