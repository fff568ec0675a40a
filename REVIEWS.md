# Reviews

## 2027-01-09, at 5992ec9

Two bugs were seen. Neither is in the money or the plans.

### What was tried

All of it was on the built site in Chromium, served from a subfolder.

- 300 random hearings in ten whole runs, with cuts, grants and all three choices. In 73 of them a
  seal was paid from what's left. A separate model worked from the list on the page, and agreed on
  both towns' spending, Sealbury's order and funded jobs, what each request pushes out, the overdue
  count, a sample of street files, and the books after a reload.
- 1,200 random moves among played years, with changes made, left, adopted and taken back. Years were
  only lost as README.md allows.
- Figures from each of the ticket's seven cases, 17 odd or damaged links, Copy link, eight presses
  of New winters and then the oldest Undo, the keys, and windows from 320 to 1,920 px wide.

### Bugs

**1. A double click on "Adopt the plan" can wipe the later years for good.**

- Input: in a desktop window, play to year 30. Go back to the year 11 hearing, and turn on "Seal
  with what's left" to look at it. Press B, and double-click "Adopt the plan for year 10".
- Right answer: all 30 years are kept, and the page stops at the year 11 hearing with its warning,
  as it does after one click. README.md says that the years stop at a change that was left, until
  it's adopted or taken back. She pressed year 10's button, on a hearing that had no warning.
- What it did: the second click, 0.1 s later, adopted the year 11 change. The run and its address
  went from 30 years to 11, with no notice and no Undo, and a reload gave 11 too. It was the same at
  1366, 1440 and 1920 px wide.

**2. Worstead's list misstates how Sealbury ranks its work.** This one is small.

- Input: at the year 1 hearing, turn on "Count traffic". Open "Who's next", and "Worstead's list".
- Right answer: what it says of Sealbury follows her choices, as it does above Sealbury's own list.
  TICKET.md says that whatever the page says of how Sealbury spends must stay true.
- What it did: it says "Worstead ranks by the last inspection's score, and Sealbury by days per
  dollar", with no word of traffic. Yet 100 Depot Ave is first at 342 days per dollar, and 200
  Orchard St is 15th at 432. Under a promise, it doesn't say that overdue streets rank first either.

### For the owner to decide

- **On a phone, played years can be replaced with the warning out of sight.** At 375 by 667, play to
  year 30, go back to the year 11 hearing, and turn on "Count traffic" with that switch in the
  middle of the screen. The warning is below the screen's edge. The bar at the top says nothing of
  it, and its "Next year" cuts the run to 11 years. Should the bar warn too, or should replacing
  years have an Undo, as Start over has?
- **Under a promise, "Seal with what's left" can leave seals waiting beside their money.** This is
  README.md's open question. Play ten years, promise 10 years and turn it on. Sealbury saves
  $166,491 while four seals wait that cost $44,512 in all. The hearing says why.
- **The report can say that Worstead needed less money than it had.** Count traffic on $1,025,000 a
  year. It says "Sealbury ends 1 point ahead", and then that Worstead "would have needed about
  $975,000 a year" to match. That's true, since a larger budget can end lower, but only README.md
  says so. With the choices off, it happens at $1,075,000.
- **At 320 px wide, Copy link runs 33 px past the edge,** and makes the page wider than the screen.
  It fits at 360.

The three limits in README.md are as the owner has already decided, so they aren't raised again.
