# Is Everyone Back Aboard?

A game of keeping count. Tourists wander into a small castle, over the bridges between its towers
and sometimes out again. When the bus comes, you say how many are still in each tower. Then the roofs
lift for a replay, and if you were wrong, the page looks for the one crossing that you may have
missed, counted backward or miscounted. With radio checks, you also give your counts twice on the way,
and each stretch is explained by itself.

It's a web page of HTML and SVG, written in Stet. Stet's pages are experimental, and this one has
only been tried in Chromium.

    stet run --watch       # serves it at http://127.0.0.1:8080
    stet test              # runs the tests
    stet test --scripts    # also checks the picture's pixels, and high contrast
    stet prove             # proves the claims
    stet release           # writes the site to site/dist

## Playing

Choose a day and a pace, and press **Let them in**. Monday has two towers and one tourist at a time.
Sunday has four towers, and up to three clumps on the move at once. Each go brings a new group.

- **Answer** by picking a number for each tower, or type the digits from left to right and press Enter.
  A ◂ marks where the next digit goes. Backspace rubs out the row that has the focus, or else goes back one.
- **In the replay,** drag the slider or use its arrow keys, or press a column of the chart to play that
  crossing.
- **A perfect count** earns one, two or three stars, by its pace. Each day's best is kept in your
  browser. Every day is open from the start, and pausing or having the crossings spelled out costs nothing.
  If a win can't be saved, a line under that verdict's heading says so.
- **Spelled-out crossings** are in sight without scrolling while the tourists walk, with Pause and the whole
  castle, in any upright window of at least 320 by 553. Under 900 high, the clipboard closes up to make room.
- **Dare a friend** copies a link to the same group. It has `radio=on` exactly when the go had checks.
  A notice says "Link copied", or shows the link if the browser wouldn't copy it. Each replaces the last.
- **No notice covers any of "Let them in",** in any window, or any of the picture while the tourists walk.
- **Keys:** P starts and pauses, J and K step through a replay, and ? opens the help.

### Slips

A slip is one crossing that was missed or counted backward, or a party of two or more that was taken for
one more or one fewer than it was. Every slip that alone gives exactly your numbers is listed, in the
order of the crossings. That includes one that would have taken your own count below zero on the way.

After a wrong answer, one line under the verdict's heading names the slip that explains it. A perfect
final count has no such line.

- **It names a slip that the verdict lists, and that alone gives your final answer.** With radio checks, a
  slip that explains its stretch but only part of the final error, or none of it, isn't named or counted.
- **Nor is a slip from before a check that was right,** even if a later one left the same error. Its stretch
  still lists it.
- **Of several, it names the earliest,** and says how many others would do. Pressing it plays that crossing.
- **With none to name,** it's plain text: "No single slip explains your answer."
- **It's in sight without scrolling** when the verdict appears, at 1280 by 800, 360 by 640 and 640 by 360.

### Radio checks

- **The switch** in the briefing is off at first, fixed once the tourists set off, and kept from go to go
  until a reload, as the pace is. A link with `radio=on` turns it on, and so does **Another group, with
  radio checks**, which follows a wrong answer without them.
- **There are two checks,** after a third and two thirds of the crossings, rounded down. The crossings and
  their order are the same as without checks, but the next stretch's parties wait until everyone has arrived.
- **At a check** the clock stops, and a blank sheet asks for each tower's count so far, with the final
  sheet's keys and refusals. Only a count that's taken resumes the visit, and the next party sets off at
  least half a second later at any pace. The roofs stay down and no bus comes. Until the final answer,
  nothing shows a true count, a count that you gave, or whether it was right.
- **Marks and stars** go by the final count alone.
- **The verdict** shows each stretch's closing count as given and as it was, and the first that applies:
  1. It's right, whatever came before.
  2. It's carried: counting the stretch correctly from your previous count gives it. The first stretch
     starts from empty towers.
  3. Every single slip in the stretch that leads from your previous count to exactly this one.
  4. No single slip explains the stretch.
- **The replay** has the visit as it was watched, and doesn't stop at the checks. Its chart shows where
  each fell and what was said, with wrong numbers marked.

### Limits

- **The chart and the shields can differ.** The chart counts whole crossings in the order that they start,
  and the shields count an instant, at which another party may have set off. A party counts as outdoors
  until its last member stops.
- **The verdict's top line goes by your checks too.** So it says that no single slip explains your answer when
  one would, but your counts at the checks have kept it off the lists, or show that it was put right.
- **A link's group earns stars even after its answer has been seen.**
- **A reload, or a press on a day, ends a go** without asking. Only the stars are saved.
- **A walker may be in plain sight for as little as 0.3 s,** which is enough at any pace.
- **In a window from 640 to 899 wide and up to 560 high,** such as a smaller phone on its side, the clipboard
  narrows to Pause and any spelled-out crossings while the tourists walk. At 640 by 360, that draws Sunday's
  castle at least half as wide again as it is beside a sheet. In a wider one, such as 915 by 412, the castle
  is wide enough already, and the clipboard keeps its width.
- **Spelled-out crossings may need scrolling** in an upright window that's smaller than 320 by 553, in one on
  its side that's under 640 wide, or with enlarged text.
- **A link's notice comes at the top left,** and is hidden while the tourists walk. At other times, the replay
  included, it covers the title, and may cover that corner of the picture.
- **In a window under 640 wide, the castle stays small.** The clipboard is beneath it there, even on a phone
  on its side, and the picture takes less than half the window's height.

## The rules that it keeps

### Proved

These hold for every visit that the game could make up. They're about the counts, slips and times that it
works out. **That the page passes the right things to these rules, and draws what they give, is only tested.**
That includes the wording of a slip, which slip the top line names, and which row a key or a press goes to.

The tourists:

- **The numbers indoors and outdoors add up to the whole group,** at every instant. Someone who's in the
  middle of a crossing counts as outdoors.
- **A tower's count is those who have arrived there and haven't set off again.** It's never below zero, or
  above nine.
- **Nobody changes place except by a crossing.** It starts where they stood, uses one of the castle's doors
  or bridges, and takes at least a second at a stroll.
- **Everyone who's crossing has exactly one figure,** and someone who's standing in a tower has none until
  the roofs lift. That a figure can be seen is only tested.
- **The bus doesn't come until every crossing is over.**

Your answer:

- **An answer says just what's on the sheet.** A blank is never taken for a zero, and writing or rubbing out
  a count changes no other row.
- **A full sheet is refused exactly when it has more people than the group.** The true final count always
  fits the sheet, and is marked right.
- **A go takes one final answer, and only once its clock has run out.** Until then, the roofs stay down and
  the clock can't be wound.
- **The clock moves at most a fifth of a second of the visit at a time,** however long the browser stalls.
  That it runs at the pace you chose is only tested.

Slips:

- **A slip is listed for a wrong count exactly when it alone takes your previous count to that one.** The
  first count is reckoned from empty towers. Slips come in order, with each crossing at most once.
- **No slip is listed for a true count,** or for a stretch that you counted correctly.
- **The slips found for the verdict's top line are exactly the listed ones that alone give your final answer,
  and after which no check was right.** They're in order, and a right answer has none.

Radio checks:

- **There are two, after a third and two thirds of the crossings.** The same people walk the same ways in
  the same order as without them, and take as long. That making them wait breaks none of the tourists' rules
  is checked each time a visit is made.
- **At a check, every earlier crossing is over,** and the next doesn't start for a second at a stroll. That it's
  at least half a second at any pace, and that the check comes as soon as it can, are only tested.
- **The clock waits at a check until you give a count.** Your counts are kept from the page until the final
  answer, and the replay doesn't stop for them.
- **The stretches cover the whole visit,** each from the count before it. One is right exactly when its closing
  count is true. Otherwise it's carried exactly when counting it correctly gives that count.

Stars:

- **Recording stars never lowers a day's best,** or changes another day's.
- **Stars are recorded only after an answer has been taken and one has been marked right,** and only giving
  an answer changes the saved stars. This relies on Stet's experimental model of a page. That those are the
  same answer, and that the right day gets the right number of stars, is only tested.

### Only tested

**Every move can be seen.** Three checks each cover what the one before takes for granted.

1. In a model of the picture, for generated visits with checks and without, each walker is in the frame
   and clear of the roofs and of other tourists for an unbroken half second at a stroll, and three
   tenths of a second at any pace. The tightest is Sunday's path to Sun, with 0.54 s at a stroll. That
   was so in one run over all seven million visits that the page deals, though a link can name others.
   With radio checks, it was so over the first 100,000 of each day. (scene/sight.tests)
2. In Chromium, for one visit of each day, the figures are where the model has them, no figure or roof
   is larger than it says, and only the roofs are drawn in front of the tourists. (scene/sight.tests)
3. In photographs of one visit of each day, someone really shows on every path and bridge, nobody shows
   through a roof, and the stragglers show once the roofs lift. (test/pixels.mjs)

A page test also plays all seven days from nothing but the figures' positions, and wins.

These are only tested too:

- That the whole castle is in view, for each day in windows of five shapes, and on phones from the
  briefing to the replay. On Sunday, in windows of seven shapes, it stays in view whichever control
  plays the replay, and the caption hides nobody.
- That in those seven, whatever Tab reaches is in sight, and so is the reason for refusing an answer.
  (reach.tests)
- The wording of the verdict's top line, that pressing it plays its crossing, and that it's in sight when the
  verdict appears, whether the answer was typed or picked.
- That a picked pace or number shows in high contrast. (test/contrast.mjs)
- That the roofs cover every spot in the rooms until the answer, and are then clear of them all.
- That the planner makes a visit with what its day promises.
- That the page shows the proved counts and slips. The shields, the chart, the marks and the wording of
  a slip match a visit that was worked out by hand, and the shields match a plain count of another.
- That the page reads the same until the final answer whatever was said at the checks, that each sheet
  starts blank, and that no count, lifted roof or bus shows at a check. (radio.tests)
- That at 640 by 360, Sunday's castle is half as wide again while the tourists walk, with Pause and three
  spelled-out crossings in sight.
- That in upright windows from 320 by 553 to 768 by 1200, the spelled-out crossings, Pause and the castle are
  in sight, however the page was scrolled at the start or at a check. (reach.tests)
- That after a failed save and eight copies of a link, or eight refusals, no notice covers "Let them in" or shows
  while the tourists walk. That's in 42 windows from 320 by 180 to 1920 by 1200, by mouse and by touch.
  (panels/sharing.tests)
- That the verdict warns of just the wins that weren't saved, and that the warning is in sight on phones.
- The radio switch, pausing, hidden tabs, keys, double clicks, links and saved stars.

### Checked as it runs

Some indexes, sums and ranges aren't proved safe, and are checked each time. If one failed, that
handler or view would stop with an error. Stet's notice of that comes at the foot of the window, and isn't
kept off the button or the picture. The claims speak only of calls that return.

The page has labels and announcements for screen readers, but hasn't been tried with one.

## The code

All of it is in site/src, apart from the scripts in test/.

| Where | What |
|-|-|
| rules/ | Visits, head counts, answers, radio checks, stretches, slips and rounds, with their claims. Start at visit.stet and slips.stet. |
| tour/ | The week's castles, the planner that makes up a visit from a seed, and the saved stars. |
| scene/ | The picture, which is worked out from a visit and a time. |
| panels/, replay/ | The guide's clipboard, and the replay's controls and chart. |
| game.stet | The state. |

A link holds only a day, a seed and whether there are checks, so changing the planner, the castles or
the walking times changes what an old link shows. It also changes the known visit in helpers.tests, and
the crowded ones in scene/sight.tests.

The page uses Stet's look, icons, dialog, toasts and shortcuts. It leaves extra/data_table, because the
replay's chart is a diagram whose columns are buttons, with arrows across its rows, and has nothing to
sort or filter. Nor does it suit a stretch's counts, which aren't records, but two fixed rows of digits that
have to stay one above the other. The warning that stars weren't saved isn't a toast, because it belongs to one
verdict and goes with it.
