# Reviews
The bugs that these found have been fixed, and their questions are settled in README.md.

## 2027-01-09, of 82cd291
I drove the built page in Chromium with a software GPU, and ran the rules from tests that I didn't commit. Places are cells, as (column, row), and the wind is the opening one.

**On the page** I tried the ticket's cases 2 and 5, choosing a cleaning at year 12, a trip to year 100, odd text in "Go to year", and Wash, Compare and either Keep during a trip. I also tried two tabs, a frozen tab, the Back button, restarting the browser, full storage, chiseling through 680 lengths of vine, a phone's screen both ways up, and a window with no room for the picture. **In the rules** I checked every cell at twelve cleanings in each of the strongest winds, a trip against play, 500 years on the chapel, and some 400 joints between two gutters. Nothing panicked, the soot always added up, and I found nothing wrong with cleaning. I had no real GPU or phone.

## 2027-01-09, a second look, of 59fd9ea
The code is the same as above. I looked where that review didn't, by the same means. Places and the wind are as above.

**On the page** I tried the shortcuts with the focus on sliders, fields and buttons that go away, double clicks on Compare and either Keep, two mouse buttons at once, a long press, a pinch, a cancelled touch, turning a phone during a stroke, two tabs drawing at once, 210 strokes with undo and redo, blocked storage, storage that fills and then has room, an untouched chapel and a vine through a reload, eight window sizes, dark mode, the divider at both ends, and the GPU's memory over many changes. **In the rules** I tried some 1,300 layouts of gutters and pipes (forks, branches, offset pipes, and ends that miss by a few cells), and grooved sills at five slopes in three winds, which keep close to the shares in README.md's Limits. Nothing panicked, and no drawing was lost. I had no real GPU or phone.
