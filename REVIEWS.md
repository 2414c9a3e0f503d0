# Reviews

Nothing below is still open. The bug and numbers 1, 6 and 7 have been fixed, and README.md has been corrected
for 8. The owner has settled 2 to 5 as the game behaves.

## 2027-01-09, at 46ce2f8

I played the built site in Chromium, by mouse, keys and emulated touch. I found one small bug, in the
layout, and no wrong count, wrong slip or lost star.

### What I tried

- **514 goes against a model written apart from the code,** at 1280 by 800, 360 by 640 and 640 by 360, with the
  clock sped up. They covered all seven days, with checks and without, odd seeds, and answers that were right,
  slipped, carried or random. The marks, shields, chart, stretches, slips and top line all agreed with it. The
  top line was always in sight, and played its crossing.
- **Sunday's replay at 515 instants.** The counts always added up, and J and K reached every crossing in order.
- **Changing a sheet** by pointer, digits and Backspace, an answer that's too large, the help over a sheet, and
  Enter held down at a check.
- **Saved stars** that were cut short, a full storage, and links that were damaged or had a 64-bit group.
- **A whole go by touch** in 13 windows, and one to three "Link copied" notices in 21.
- **Two faults planted in a copy:** stars for a wrong answer, and wiping the stars on a change of day.
  `stet prove` refused both.

### Bug: "Link copied" still covers "Let them in"

- **Input.** On a touch screen at 1133 by 744, which is a small tablet on its side, open `/?day=thursday&group=1`.
  Finish the go with 2 0 3. Tap "Dare a friend with this group" once, and then "Another group".
- **Right answer.** The notice is clear of "Let them in". README.md says that it "keeps clear of" that button,
  and gives no exception.
- **What it did.** The notice covered 38 of the button's 46 pixels of height, with all of its label, and a tap on
  the button's middle didn't start the go. At 1024 by 768 with touch, it covered the bottom 14 pixels. With a
  mouse, one notice was clear in every window that I tried.
- **With a mouse, it takes a second press of "Dare a friend".** The notices pile up, and the upper one covers part
  of the button at 1024 by 768, 1280 by 741 and 1536 by 760. At 1280 by 800 it takes three.

### For the owner to decide

README.md gives these as limits or rules, and each did as it says. They use `/?day=thursday&group=1`, with
`&radio=on` where there are three counts.

1. **The top line can blame a slip that the player had put right.** Give 0 0 2, 1 1 0, 1 0 3. It says "Counting
   crossing 1 as 1 tourist would explain your answer. So would 3 others." But check 2 is marked right, so the
   final error came from crossing 8 or 9. Should it leave out slips from before a check that was right?
2. **"No single slip explains your answer." can be untrue of the final answer.** Give 1 0 2, 1 1 0, 4 0 3, and it
   says that. Without checks, 4 0 3 gets "Counting crossing 4 backward would explain your answer." Check 2 does
   rule that slip out, so this may be just what's wanted.
3. **It can name a slip that would have taken the player's count below zero.** Answer 0 0 3, and it names missing
   crossing 1. That player would have had -1 in Rose after crossing 3, and so would likely have noticed.
4. **A press on any day, even the one being played, ends the go without asking.** At check 2, a press on Thursday
   brought a new group. Only a link's group can be brought back.
5. **A link's group earns stars after its answer has been seen.** Answer wrongly, reload, choose Dash and give the
   2 0 3 that was shown. That saves three stars.

## 2027-01-09, a second review, at cedb84e

I looked where the review above didn't, and found no new bug. The code hasn't changed since, so its bug and
its five questions are still open.

### What I tried

All but the first were on the built site in Chromium, with touch emulated.

- **Every visit that the page deals, with radio checks:** a million for each day. None panicked, and each had
  its day's crossings, its largest party and someone coming out, and never too many parties at once. README.md
  says that sight was checked with checks for only the first 100,000. So I tried the tightest way, Sunday's
  path to Sun, in the other 900,000. In the tests' model, every walker on it was in plain sight for half a second.
- **The real clock,** not sped up. The three paces ran at 1.00, 1.35 and 1.70.
- **About 2,200 random presses, scrolls and changes of window,** among 11 shapes. The castle was in view whenever
  the visit or a replay played, the sheet's sum matched its tiles, no roof lifted early, and nothing threw.
- **A double click or tap on "Lift the roofs",** also where "Another group, with radio checks" comes up under
  the pointer. The verdict stayed.
- **Arrow keys and Space on the sheet,** and P, J, K and digits with the focus on a pace, a switch, the slider
  or nothing.
- **A browser that refuses the clipboard, or any storage.** The page shows the link, or says that it couldn't save.
- **Dark mode, a 24-pixel default font, a window 280 high,** and spelled-out crossings on five upright phones.

### For the owner to decide

Nothing rules out the first two, and the player can get round each.

6. **On an upright phone, spelled-out crossings can be below the screen.** Open `/?day=sunday&group=77`, turn on
   "Spell out each crossing in words", go back to the top of the page and tap "Let them in". At 360 by 640,
   crossings 4, 6, 12 and 16 are never spelled out in sight, and at 375 by 553 none is. Choosing a day leaves
   the page at the top like that. Scrolling down shows all three rows, with the castle still in view. But with
   `&radio=on` at 375 by 553, each check undoes that scroll, and crossings 12 and 16 were hidden again. Should
   the three rows always be in sight, as they are at 640 by 360?
7. **"Your changes couldn't be saved on this device." covers "Let them in",** at 360 by 640 and 640 by 360. Win
   a go while the storage is full, and press "Another group". The notice has a Dismiss button. Unlike "Link
   copied", it stays while the tourists walk, and at 640 by 360 it lies over the foot of the lawn.
8. **The clipboard doesn't narrow on a large phone on its side,** such as 915 by 412, though README.md's limits
   say that it does on a phone. The castle is wide there anyway, so perhaps only the sentence should change.
