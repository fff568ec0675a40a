# Reviews

The five bugs in the two reviews below have been fixed, and README.md has the owner's decisions.

## 2027-01-09, at 5992ec9

Two bugs were seen. Neither is in the money or the plans.

### What was tried

All of it was on the built site in Chromium, served from a subfolder.

- 300 random hearings in ten whole runs, with cuts, grants and all three choices. In 73 of them a
  seal was paid from what's left. A separate model worked from the list on the page, and agreed on
  both towns' spending, Sealbury's order and funded jobs, what each request pushes out, the overdue
  count, a sample of street files, and the books after a reload.
- 1,200 random moves among played years, with changes made, left, adopted and taken back. Years were
  only lost as README.md allows.
- Figures from each of the ticket's seven cases, 17 odd or damaged links, Copy link, eight presses
  of New winters and then the oldest Undo, the keys, and windows from 320 to 1,920 px wide.

### Bugs

**1. A double click on "Adopt the plan" can wipe the later years for good.**

- Input: in a desktop window, play to year 30. Go back to the year 11 hearing, and turn on "Seal
  with what's left" to look at it. Press B, and double-click "Adopt the plan for year 10".
- Right answer: all 30 years are kept, and the page stops at the year 11 hearing with its warning,
  as it does after one click. README.md says that the years stop at a change that was left, until
  it's adopted or taken back. She pressed year 10's button, on a hearing that had no warning.
- What it did: the second click, 0.1 s later, adopted the year 11 change. The run and its address
  went from 30 years to 11, with no notice and no Undo, and a reload gave 11 too. It was the same at
  1366, 1440 and 1920 px wide.

**2. Worstead's list misstates how Sealbury ranks its work.** This one is small.

- Input: at the year 1 hearing, turn on "Count traffic". Open "Who's next", and "Worstead's list".
- Right answer: what it says of Sealbury follows her choices, as it does above Sealbury's own list.
  TICKET.md says that whatever the page says of how Sealbury spends must stay true.
- What it did: it says "Worstead ranks by the last inspection's score, and Sealbury by days per
  dollar", with no word of traffic. Yet 100 Depot Ave is first at 342 days per dollar, and 200
  Orchard St is 15th at 432. Under a promise, it doesn't say that overdue streets rank first either.

### For the owner to decide

- **On a phone, played years can be replaced with the warning out of sight.** At 375 by 667, play to
  year 30, go back to the year 11 hearing, and turn on "Count traffic" with that switch in the
  middle of the screen. The warning is below the screen's edge. The bar at the top says nothing of
  it, and its "Next year" cuts the run to 11 years. Should the bar warn too, or should replacing
  years have an Undo, as Start over has?
- **Under a promise, "Seal with what's left" can leave seals waiting beside their money.** This is
  README.md's open question. Play ten years, promise 10 years and turn it on. Sealbury saves
  $166,491 while four seals wait that cost $44,512 in all. The hearing says why.
- **The report can say that Worstead needed less money than it had.** Count traffic on $1,025,000 a
  year. It says "Sealbury ends 1 point ahead", and then that Worstead "would have needed about
  $975,000 a year" to match. That's true, since a larger budget can end lower, but only README.md
  says so. With the choices off, it happens at $1,075,000.
- **At 320 px wide, Copy link runs 33 px past the edge,** and makes the page wider than the screen.
  It fits at 360.

The three limits in README.md are as the owner has already decided, so they aren't raised again.

## 2027-01-09, a second look, at f7f4b64

Three more bugs were seen, all in how the page answers a pointer or a finger. None is in the money,
the plans or the report. The code is as it was at the review above, so its two bugs are still open.

### What was tried

All of it was on the built site in Chromium. Touch was emulated, and no real phone was used.

- Drags, taps, swipes and hovering on the timeline, the budget and the maps, and a click on each of
  the 53 streets.
- The figures under both maps, in every year of ten random runs. Average score, bad streets, rough
  driving, potholes and backlog were worked out again from the streets' own scores and sizes, and
  agreed. So did each report's longest wait, and its what-ifs when those were played as runs.
- 98 pages that were reached by random changes, rewinds and Undos. Each matched a fresh load of its
  link, element by element.
- Sorting each column of "Who's next" both ways, its search, the keys while typing or in a street's
  file, the browser's Back button, Copy link just after a fast drag, and whole runs on $0 and
  $1,200,000.

### Bugs

**1. On a phone, a swipe to scroll the page can replace played years for good.**

- Input: at 375 by 667, play to year 30 and go back to the year 11 hearing. Swipe straight up to
  read the requests, with the finger landing on the budget's track, four fifths of the way along.
  Tap "Next year".
- Right answer: the page scrolls, and all 30 years are kept. README.md says that played years are
  only replaced after she has changed or adopted a decision, and she has only scrolled.
- What it did: the page scrolled, and the budget went from $400,000 to $975,000. The warning was
  below the screen's edge. "Next year" cut the run to 11 years, with no Undo, and a reload gave 11.
- The timeline does it too. At that hearing of the 30-year run, turn on "Count traffic" to look at
  it, and swipe straight down from year 25's cell. That swipe alone replaced the run with one of 25
  years. A bare slider in Chromium also takes a value from such a swipe, but here it costs the run.

**2. The timeline can't be dragged by its marker.**

- Input: open the page, press on the yellow marker at year 0, and drag it to year 10. Or play to
  year 30, and drag the marker back to year 10.
- Right answer: year 10. README.md says to "drag the timeline", and the marker is its only handle.
- What it did: the year stayed at 0, or at 30. With a mouse, the drag often selected the timeline's
  numbers as text. It was the same with a mouse at 1440 and 1920 px, and by touch at 375. A drag
  that starts two cells away works. At 375, a tap on the year next to the marker does nothing too.

**3. A street's tooltip keeps its old score while the years run.**

- Input: open the page, press Run, and rest the pointer on 300 Main St in Worstead's map, which is
  the block just left of Depot Ave.
- Right answer: the tooltip gives the street's score in the year that's shown, or goes away.
- What it did: in year 16 it still said "300 Main St: 91 (excellent)", of a street that scored 2
  and had failed. On Fast, it said "89 (excellent)" right through to year 30, when the score was 0.
  Moving the pointer a little on the street didn't refresh it.

### For the owner to decide

- **A resident can say "You sealed half the town since I last asked" when nothing was sealed.** On
  $0 a year, it's said at nine hearings, the first in year 2. TICKET.md says that whatever the page
  says of how Sealbury spends must stay true. Does that go for what residents say?
