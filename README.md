# Is Everyone Back Aboard?

A game of keeping count. Tourists wander into a small castle, over the bridges between its towers
and sometimes out again. When the bus comes, you say how many are still in each tower. Then the roofs
lift for a replay, and if you were wrong, the page looks for the one crossing that you may have
missed or counted backward.

It's a web page of HTML and SVG, written in Stet. Stet's pages are experimental, and this one has
only been tried in Chromium.

    stet run --watch    # serves it at http://127.0.0.1:8080
    stet test           # runs the tests
    stet prove          # proves the claims
    stet release        # writes the site to site/dist

## Playing

Choose a day and a pace, and press **Let them in**. Monday has two towers and one tourist at a time.
Sunday has four towers, and up to three clumps on the move at once. Each go brings a new group.

- **Answer** by picking a number for each tower, or type the digits from left to right and press Enter.
- **In the replay,** drag the slider, or press a column of the chart to see that crossing alone.
- **A perfect count** earns one, two or three stars, by its pace. Each day's best is kept in your
  browser. Every day is open from the start, and pausing or having the crossings spelled out costs nothing.
- **Dare a friend** copies a link to the same group.
- **Keys:** P starts and pauses, J and K step through a replay, and ? opens the help.

## The rules that it keeps

### Proved

These hold for every visit that the code could make, whatever the planner proposes.

- **The numbers indoors and outdoors add up to the whole group,** at every instant of a visit.
  Someone who's in the middle of a crossing counts as outdoors. An answer with more people than the
  group is refused.
- **No tower goes below zero** after any crossing, or holds more than nine. So the right answer
  always fits the digits, and it's never marked wrong.
- **Nobody changes place except by a crossing.** It starts where they stood, uses one of the castle's
  doors or bridges, lasts at least a second of the visit's time, and ends before the visit does.
  Adding up the crossings gives the number who are really in each place at the end.
- **A crossing is offered as the explanation only if it accounts for the entire error.** Counting
  the visit again with that one crossing left out, or turned round, gives exactly the player's number
  for every place. Every such crossing is offered, since look-alikes can't be told apart, and none is
  offered for a right answer.
- **A round takes one answer, and only once the visit is over.** It can't be wound before then, and
  its clock moves at most a fifth of a second in one step, however long the browser has stalled.
- **A blank is never taken for a zero,** and recording a score never lowers a day's stars.

### Only tested

No claim covers what's drawn, or the handlers that join the rules to the page.

- **That every move can be seen.** For generated visits, each walker is in the frame and clear of the
  roofs and of other tourists for at least half a second at a stroll. A page test also plays all seven
  days from nothing but the figures' positions in the picture, and wins.
- That the planner makes a visit with what its day promises, and that a `Visit` accepts a fair crossing.
- That the counts on the towers in the middle of a replay, the chart, the marks and the wording of a
  slip match a visit that was worked out by hand.
- Pausing, hidden tabs, keys, double clicks, links, saved stars, and the fit on a phone.

The page has labels and announcements for screen readers, but hasn't been tried with one.

## The code

All of it is in site/src.

| Where | What |
|-|-|
| rules/ | Visits, head counts, answers, slips and rounds, with their claims. Start at visit.stet and slips.stet. |
| tour/ | The week's castles, the planner that makes up a visit from a seed, and the saved stars. |
| scene/ | The picture, which is worked out from a visit and a time. |
| panels/, replay/ | The guide's clipboard, and the replay's controls and chart. |
| game.stet | The state. |

A link holds only a day and a seed, so changing the planner, the castles or the walking times changes
what an old link shows. It also changes the known visit in helpers.tests.

The page uses Stet's look, icons, dialog, toasts and shortcuts. It leaves extra/data_table, because the
replay's chart is a diagram whose columns are buttons, with arrows across its rows, and has nothing to
sort or filter.
