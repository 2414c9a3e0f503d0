# Is Everyone Back Aboard?

This is a game for practicing a running count. Tourists wander into a small castle, over the bridges
between its towers and sometimes out again. When the bus comes, you say how many are still in each tower.
Then the roofs lift for a replay, and if you were wrong, the page looks for the one crossing that you may
have missed, counted backward or miscounted.

It's a web page of HTML and SVG, written in Stet. Stet's pages are experimental, and this one has only
been tried in Chromium.

## An example

Run `stet run --watch`, open <http://127.0.0.1:8080/?day=thursday&group=1> and press **Let them in**. That
link always brings the same nine tourists. When the bus has come, type `2`, `1` and `2`, and press Enter.
That answer is wrong, and the verdict begins:

> **1 of 3 towers right**
>
> Missing crossing 10 would explain your answer.
>
> 5 still indoors and 4 on the bus make 9.

The towers really hold 2, 0 and 3. Press the line about crossing 10, and the replay shows one tourist going
from Sun to Fern while others were moving.

## Running it

    stet run --watch       # serves it at http://127.0.0.1:8080
    stet test              # runs the tests
    stet test --scripts    # also checks the picture's pixels, and high contrast
    stet prove             # proves the claims
    stet release           # writes the site to site/dist

## Playing

Choose a day and a pace, and press **Let them in**. Every day is open from the start, and each go brings a
new group. Monday has two towers and one tourist at a time. Sunday has four towers, and up to three parties
on the move at once. P starts and pauses, and ? opens the help. A switch spells out each crossing in words.

- **To answer,** pick a number for each tower, or type the digits from left to right and press Enter. A ◂
  marks where the next digit goes. Backspace rubs out the row that has the focus, or else goes back one.
- **In the replay,** drag the slider or use its arrow keys, step with J and K, or press a column of the chart
  to play that crossing. The chart counts whole crossings in the order that they start. The shields on the
  towers count an instant, at which another party may have set off, so the two can differ. A party counts as
  outdoors until its last member stops.
- **A perfect final count** earns one, two or three stars, by its pace. Pausing or having the crossings
  spelled out costs nothing. Each day's best is kept in your browser, and if a win can't be saved, a line
  under that verdict's heading says so.
- **Only the stars are saved.** The pace and the switches are kept from go to go until a reload. A reload, or
  a press on a day, ends a go without asking.
- **Dare a friend** copies a link to the same group, which has `radio=on` exactly when the go had radio checks.
  A link's group earns stars even after its answer has been seen.

### Radio checks

With radio checks, you also give your counts twice on the way. They divide the visit into three stretches,
and the verdict explains each by itself. Marks and stars still go by the final count alone.

- **The switch** in the briefing is off at first, and is fixed once the tourists set off. A link with
  `radio=on` turns it on, and so does **Another group, with radio checks**, which follows a wrong answer
  without them.
- **The checks come** after a third and two thirds of the crossings, rounded down. The crossings and their
  order are the same as without checks, but the next stretch's parties wait until everyone has arrived.
- **At a check** the clock stops, and a blank sheet asks for each tower's count so far, with the final sheet's
  keys and refusals. Only a count that's taken resumes the visit, and the next party sets off at least half
  a second later at any pace. The roofs stay down and no bus comes. Until the final answer, nothing shows a
  true count, a count that you gave, or whether it was right.
- **The replay** has the visit as it was watched, and doesn't stop at the checks. Its chart shows where each
  fell and what was said, with wrong numbers marked.

### The verdict

A slip is one crossing that was missed or counted backward, or a party of two or more that was taken for one
more or one fewer than it was. The verdict lists every slip that alone gives exactly your numbers, in the
order of the crossings, even one that would have taken your own count below zero on the way. The chart marks
those crossings with a question mark.

With radio checks, it shows each stretch's closing count as given and as it was. A true count is right, whatever
came before. A wrong one is carried if counting the stretch correctly from your previous count gives it, and the
first stretch starts from empty towers. Otherwise the verdict lists each slip in the stretch that alone leads
from your previous count to exactly this one, or says that no single slip explains the stretch.

After a wrong final answer, and only then, a top line under the verdict's heading names a slip.

- **It goes by the listed slips that alone give your final answer.** It names the earliest, and says how many
  others would do. Pressing it plays that crossing.
- **It neither names nor counts** a slip that explains only part of the final error, or none of it, or a slip
  from before a check that was right, even if a later one left the same error. Their stretches still list them.
- **With none to name,** it says "No single slip explains your answer." in plain text. So it can say that when
  one slip would give your answer, but your counts at the checks kept it off the lists, or show that it was put
  right.

### Windows and notices

The page has five layouts. Their sizes are in pixels.

| Layout | When | What it does |
|-|-|-|
| Stacked | The window is upright, or under 640 wide. | The clipboard is under the castle, which stays small and takes less than half the window's height. |
| Side by side | It's on its side, and at least 640 wide. | The clipboard is to the castle's right, and the replay is under the castle. |
| Short | It's side by side, and up to 560 high. | The replay goes under the clipboard. |
| Narrow | It's short and under 900 wide, and the tourists are walking. | The clipboard narrows to Pause and any spelled-out crossings, and the castle takes the room. |
| Spelling out | It's upright and under 900 high, and the tourists are walking with the words on. | The clipboard closes up to make room for the words. |

- **Spelled-out crossings** are in sight without scrolling while the tourists walk, with Pause and the whole
  castle, in any upright window of at least 320 by 553. They may need scrolling in a smaller one, in one on its
  side that's under 640 wide, or with enlarged text.
- **The verdict's top line** is in sight without scrolling when it appears, at 1280 by 800, 360 by 640 and
  640 by 360.
- **A link's notice** says "Link copied", or shows the link if the browser wouldn't copy it, and each replaces
  the last. It comes at the top left, and covers none of "Let them in" in any window. It's hidden while the
  tourists walk, even if they're paused. At other times, the replay included, it covers the title, and may cover
  that corner of the picture.
- **Stet's notice of a panic** comes at the foot of the window, and isn't kept off the button or the picture.

## What's proved

These hold for every visit that the game could make up. They're about the counts, slips and times that it
works out. **That the page passes the right things to these rules, and draws what they give, is only tested.**
That includes the wording of a slip, which slip the top line names, and which row a key or a press goes to.

Some indexes, sums and ranges aren't proved safe, and are checked each time. If one failed, that handler or
view would stop with a panic. The claims speak only of calls that return.

### The tourists

- **The numbers indoors and outdoors add up to the whole group,** at every instant. Someone who's in the
  middle of a crossing counts as outdoors.
- **A tower's count is those who have arrived there and haven't set off again.** It's never below zero, or
  above nine.
- **Nobody changes place except by a crossing.** It starts where they stood, uses one of the castle's doors
  or bridges, and takes at least a second at a stroll.
- **Everyone who's crossing has exactly one figure,** and someone who's standing in a tower has none until
  the roofs lift. That a figure can be seen is only tested.
- **The bus doesn't come until every crossing is over.**

### Your answer and your stars

- **An answer says just what's on the sheet.** A blank is never taken for a zero, and writing or rubbing out
  a count changes no other row.
- **A full sheet is refused exactly when it has more people than the group.** The true final count always
  fits the sheet, and is marked right.
- **A go takes one final answer, and only once its clock has run out.** Until then, the roofs stay down and
  the clock can't be wound.
- **The clock moves at most a fifth of a second of the visit at a time,** however long the browser stalls.
  That it runs at the pace you chose is only tested.
- **Recording stars never lowers a day's best,** or changes another day's.
- **Stars are recorded only after an answer has been taken and one has been marked right,** and only giving
  an answer changes the saved stars. This relies on Stet's experimental model of a page. That those are the
  same answer, and that the right day gets the right number of stars, is only tested.

### The checks and the verdict

- **There are two checks, after a third and two thirds of the crossings.** The same people walk the same ways
  in the same order as without them, and take as long. That making them wait breaks none of the tourists' rules
  is checked each time a visit is made.
- **At a check, every earlier crossing is over,** and the next doesn't start for a second at a stroll. That it's
  at least half a second at any pace, and that the check comes as soon as it can, are only tested.
- **The clock waits at a check until you give a count.** Your counts are kept from the page until the final
  answer, and the replay doesn't stop for them.
- **The stretches cover the whole visit,** and a go without checks is one stretch. Each is found right or carried,
  or has its slips listed, exactly as "The verdict" says. No crossing is listed twice, and none is listed for a
  true count, or for a stretch that you counted correctly.
- **The slips found for the top line are exactly the listed ones that alone give your final answer, and after
  which no check was right.** They're in order, and a right answer has none.

## What's only tested

**Every move can be seen.** Each of these three checks covers what the one before takes for granted, and a
page test also wins all seven days from nothing but the figures' positions.

1. In a model of the picture, each walker is in the frame and clear of the roofs and of other tourists for an
   unbroken half second at a stroll. At any pace it's at least three tenths of a second, which the game takes to
   be enough. The tests try generated visits, with checks and without (scene/sight.tests). A longer run tried
   all seven million visits that the page deals, and the first 100,000 of each day with checks, though a link
   can name others. The tightest was Sunday's path to Sun, with 0.54 s at a stroll.
2. In Chromium, for one visit of each day, the figures are where the model has them, no figure or roof is larger
   than it says, and only the roofs are drawn in front of the tourists (scene/sight.tests).
3. In photographs of one visit of each day, someone really shows on every path and bridge, nobody shows through
   a roof, and the stragglers show once the roofs lift (test/pixels.mjs).

**The layouts and a link's notice are tested in the windows that fit/ lists.** Those tests also find that each
day's whole castle is in view, and that Sunday's stays so whichever control plays the replay, with a caption
that hides nobody. Whatever Tab reaches is in sight, and so are the reason for refusing an answer, the top line,
the spelled-out crossings and the warning that stars weren't saved.

These are only tested too:

- The page shows the proved counts and slips. The shields, the chart, the marks and the verdict's words match a
  visit that was worked out by hand, and the shields match a plain count of another. Pressing a slip or the top
  line plays its crossing.
- The planner makes a visit with what its day promises.
- The roofs cover every spot in the rooms until the answer, and are then clear of them all.
- The page reads the same until the final answer whatever was said at the checks. Each sheet starts blank, and
  no count, lifted roof or bus shows at a check.
- The verdict warns of just the wins that weren't saved.
- A picked pace or number shows in high contrast (test/contrast.mjs).
- The switches, pausing, hidden tabs, keys, double clicks, links and saved stars work as they should.

The page has labels and announcements for screen readers, but hasn't been tried with one.

## The code

The layouts are in site/layouts.css, the scripts are in test/, and the rest of the program is in site/src.

| Where | What it holds |
|-|-|
| rules/ | These are the rules, with their claims. Start at visit.stet, and at `explain_counts` in slips.stet, which leads from your counts to the verdict. |
| tour/ | It has the week's castles, the planner that makes up a visit from a seed, and the saved stars. |
| scene/ | It draws the picture, which is worked out from a visit and a time. |
| panels/, replay/ | They draw the guide's clipboard, and the replay's controls and chart. |
| game.stet, link.stet | The first keeps the state, and the second reads and writes links. |
| fit/ | It has the tests of where things are in the window. Other tests are beside what they test, and share helpers.tests. |

A link holds only a day, a seed and whether there are checks, so changing the planner, the castles or the
walking times changes what an old link shows. It also changes the example above, the known visit in
helpers.tests, and the crowded ones in scene/sight.tests.

The page uses Stet's look, icons, dialog, toasts and shortcuts. It leaves extra/data_table, because the
replay's chart is a diagram whose columns are buttons, with arrows across its rows, and has nothing to sort
or filter. Nor does it suit a stretch's counts, which aren't records, but two fixed rows of digits that have
to stay one above the other. The warning that stars weren't saved isn't a toast, because it belongs to one
verdict and goes with it.
