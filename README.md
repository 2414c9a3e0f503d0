# Is Everyone Back Aboard?

A game of keeping count. Tourists wander into a small castle, over the bridges between its towers
and sometimes out again. When the bus comes, you say how many are still in each tower. Then the roofs
lift for a replay, and if you were wrong, the page looks for the one crossing that you may have
missed or counted backward.

It's a web page of HTML and SVG, written in Stet. Stet's pages are experimental, and this one has
only been tried in Chromium.

    stet run --watch       # serves it at http://127.0.0.1:8080
    stet test              # runs the tests
    stet test --scripts    # also checks the picture's pixels, and high contrast
    stet prove             # proves the claims
    stet release           # writes the site to site/dist

## Open questions for the owner

The spec doesn't settle these. The examples are from `/?day=thursday&group=1`.

1. **Should a slip be offered if the player's own count would have gone below zero?** The answer 0 0 3
   gets "Did you miss crossing 1?", which fits the final numbers, but would have had Rose at -2 on the
   way. Such slips could be left out, or listed last.
2. **Should several slips be offered?** The spec says "a single crossing". Today every one that fits is
   listed. The page could instead name one only when no other fits.
3. **Should the chart and the shields always agree?** The chart counts whole crossings in the order that
   they start, and the shields count an instant. So crossing 2's column has 3 in Rose, but its replay
   stops with 1 there, as a pair has set off meanwhile. A party also counts as outdoors until its last
   member stops, even those who are standing in a room. The shields could instead follow each person.
4. **Should a group whose answer has been shown still earn stars?** Reloading a link brings it back, so
   anyone can look and then take three. Links could earn none.
5. **Should a go survive a reload, or a press on a day?** Today either one ends it without asking. Only
   the stars are saved.
6. **Is 0.3 s in plain sight enough at Dash?** No person has tried it. On a small phone, a figure is only
   about 11 pixels tall. A longer look needs a slower Dash, or a longer path to Sun on Sunday.

## Playing

Choose a day and a pace, and press **Let them in**. Monday has two towers and one tourist at a time.
Sunday has four towers, and up to three clumps on the move at once. Each go brings a new group.

- **Answer** by picking a number for each tower, or type the digits from left to right and press Enter.
  A ◂ marks where the next digit goes. Backspace rubs out the row that has the focus, or else goes back one.
- **In the replay,** drag the slider or use its arrow keys, or press a column of the chart to play that
  crossing.
- **A perfect count** earns one, two or three stars, by its pace. Each day's best is kept in your
  browser. Every day is open from the start, and pausing or having the crossings spelled out costs nothing.
- **Dare a friend** copies a link to the same group.
- **Keys:** P starts and pauses, J and K step through a replay, and ? opens the help.

## The rules that it keeps

### Proved

These hold for every visit that the code could make, whatever the planner proposes.

- **The numbers indoors and outdoors add up to the whole group,** at every instant of a visit.
  Someone who's in the middle of a crossing counts as outdoors.
- **Each count is what the crossings so far add up to.** At every instant, a tower has exactly those
  who have arrived there and haven't set off again.
- **No tower goes below zero,** or holds more than nine, at any instant. So the right answer always
  fits the digits, and a sheet that has it is taken and marked right.
- **Nobody changes place except by a crossing.** It starts where they stood, uses one of the castle's
  doors or bridges, lasts at least a second of the visit's time, and is walked by its whole party.
  A visit takes any next crossing that keeps these rules, up to a hundred.
- **Everyone who's crossing is given exactly one figure.** Someone who's standing in a tower has none
  until the roofs lift, and the bus doesn't come until every crossing is over. Where a figure goes,
  and whether it shows, are only tested.
- **A crossing is offered as the explanation only if it accounts for the entire error.** Counting
  the visit again with that one crossing left out, or turned round, gives exactly the player's number
  for every place. Every such crossing is offered once, since look-alikes can't be told apart, and
  none is offered for a right answer.
- **A round takes one answer, and only once its clock has run out.** It can't be wound, and its roofs
  don't lift, before that answer. Its clock keeps time, but moves just a fifth of a second after any
  longer stall. The length that's worked out for a visit covers all its crossings. That the page gives
  a round that length, and a new group with each round, is only tested.
- **An answer says just what's on the sheet.** A blank is never taken for a zero, and a full sheet is
  refused exactly when it has more people than the group. Writing or rubbing out a count changes no
  other row. Which row a key or a press goes to is only tested.
- **No handler records stars unless the round has taken an answer and the marking has said "right",**
  nothing but giving an answer writes to what's saved, and recording never lowers a day's stars. The
  first two rely on Stet's experimental model of a page. That it's the same answer that's taken and
  marked, and the right day and number of stars, is only tested.

The proofs stop at values. None says what a view draws, or what a handler passes to the rules.

### Only tested

**Every move can be seen.** Three checks each cover what the one before takes for granted.

1. In a model of the picture, for generated visits, each walker is in the frame and clear of the roofs
   and of other tourists for an unbroken half second at a stroll, and three tenths of a second at any
   pace. The tightest is Sunday's path to Sun, with 0.54 s at a stroll. That was so in one run over all
   seven million visits that the page deals, though a link can name others. (scene/sight.tests)
2. In Chromium, for one visit of each day, the figures are where the model has them, no figure or roof
   is larger than it says, and only the roofs are drawn in front of the tourists. (scene/sight.tests)
3. In photographs of one visit of each day, someone really shows on every path and bridge, nobody shows
   through a roof, and the stragglers show once the roofs lift. (test/pixels.mjs)

A page test also plays all seven days from nothing but the figures' positions, and wins.

These are only tested too:

- That the whole castle is in view, for each day in windows of five shapes, and on phones from the
  briefing to the replay. On Sunday, in windows of seven shapes, it stays in view whichever control
  plays the replay, and the caption hides nobody.
- That in those seven, whatever Tab reaches is in sight, and so is the reason for refusing an answer.
  (reach.tests)
- That a picked pace or number shows in high contrast. (test/contrast.mjs)
- That the roofs cover every spot in the rooms until the answer, and are then clear of them all.
- That the planner makes a visit with what its day promises.
- That the page shows the proved counts and slips. The shields, the chart, the marks and the wording of
  a slip match a visit that was worked out by hand, and the shields match a plain count of another.
- Pausing, hidden tabs, keys, double clicks, links and saved stars.

### Checked as it runs

Some indexes, sums and ranges aren't proved safe, and are checked each time. If one failed, that
handler or view would stop with an error. The claims speak only of calls that return.

The page has labels and announcements for screen readers, but hasn't been tried with one.

## The code

All of it is in site/src, apart from the scripts in test/.

| Where | What |
|-|-|
| rules/ | Visits, head counts, answers, slips and rounds, with their claims. Start at visit.stet and slips.stet. |
| tour/ | The week's castles, the planner that makes up a visit from a seed, and the saved stars. |
| scene/ | The picture, which is worked out from a visit and a time. |
| panels/, replay/ | The guide's clipboard, and the replay's controls and chart. |
| game.stet | The state. |

A link holds only a day and a seed, so changing the planner, the castles or the walking times changes
what an old link shows. It also changes the known visit in helpers.tests, and the crowded ones in
scene/sight.tests.

The page uses Stet's look, icons, dialog, toasts and shortcuts. It leaves extra/data_table, because the
replay's chart is a diagram whose columns are buttons, with arrows across its rows, and has nothing to
sort or filter.
