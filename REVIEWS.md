# Reviews

## 2027-01-09, at f1f2fad

I drove the built page in Chromium with mouse, key and emulated touch events, at widths from 390 to 1920.

**The figures held.** I downloaded eight tallies of 500 random trees, each for another mill, and compared them with a separate model. Every height, stump and "Unsure" agreed, the parts added up, no last log was under the minimum, and the totals were the sums. Volumes and their ranges agreed within 2 liters, or within 9 for the largest trees, which hold over 1,000 m³. That largest tally took about 8 s to cut, and typing went on working.

**I also tried** rot at, above and past the stump and the top; odd typed numbers; very steep sightings; pressing buttons twice; correcting, renumbering, dragging and undoing; two tabs; the list's pages; damaged and cut-short saved text; full storage; and losing the network once the page had loaded.

### Bugs, worst first

**1. A double click on "Save tree" adds a tree that she never asked for.**
- Input: on a first visit, in a window 1280 wide, press "Add to tally" and then "Open" on tree 1. Type 2.5 for the rot, and double-click "Save tree".
- Right: 1 tree, 4 logs and 2.260 m³. She only pressed "Save tree", which corrects a tree and never adds one. A double click on "Cancel" or "Remove" acts just once.
- Seen: 2 trees, 9 logs and 4.955 m³, also after a reload. Tree 2 is made of the entries that were set aside, and "Added tree 2 to the tally." takes the place of "Saved tree 1."
- It happens with clicks 100 or 250 ms apart, at 1920 wide, and with a double tap at 1024 wide, but not at 768 or 390. Pressing Enter twice in "Tree number" also saves and then adds.

**2. If a tally is damaged while an earlier one's notice is still up, its text can no longer be downloaded once she adds a tree.**
- Input: replace the saved tally with `FIRST`, reload, and add two trees, leaving the notice up. Cut the last nine characters off the saved tally, and reload. Add a tree, and press "Download the tally's text".
- Right: the text that holds the two trees is still on offer. README.md says that a damaged tally's "notice and text stay until she discards them", and she has discarded nothing.
- Seen: the download holds only `FIRST`, though it held the two trees before she added one. After "Discard it" and a reload there's no notice. The newer text is still in the browser's storage, but nothing on the page offers it.

**3. After a length is typed, the first press of a button in the tally does nothing.** No data is lost.
- Input: with three trees tallied, type 6 in "Log lengths". Without pressing Enter, scroll down and press "Download CSV".
- Right: the length is added and the file downloads. "Add to tally" works at the first press in the same situation.
- Seen: the length is added, but there's no file and no message. A second press gives the file. "Open" and "Remove" miss the first press too, by mouse or by touch.

### For the owner to decide

Each of these may be deliberate, but could cost her a tree or give a wrong total.

- **Should a double click on "Add to tally" add two trees?** With 2.5 m of rot in the first tree, it adds that tree and then a copy with no rot, for 4.955 m³ in place of 2.260. A double tap on a phone does the same.
- **Should a refused entry stop "Add to tally" and "Save tree"?** Type 250 for the rot, meaning centimeters, and press either. A passing message says that the rot wasn't changed, but the tree is recorded as sound, with 2.695 m³. A girth of 99.25 likewise records the girth that was there before. The list has no column for rot, so that slip is hard to find later.
- **Should just looking at a tree end the notice about a damaged survey?** With a minimum of 25 cm, my three trees totaled 1.143 m³. I damaged the saved survey, reloaded, and pressed "Open" and then "Cancel". The notice and its download were gone, the example stood as her survey, and the total was 2.343 m³, for the example's minimum of 14 cm. README.md says that opening a tree counts as an edit, but also that no example is shown without a notice.
- **Should a removed tree be so easy to lose for good?** "Remove" doesn't ask, and Undo is gone after a reload, or after she types in an entry in another tab. Both are stated in README.md.
- **Should a new number outlast a reload, as the rest of a correction does?** Open tree 1, type 9 for its number and 130 for its girth, and reload. The girth is 130, but the number is 1 again. This is stated too.
- **Two tabs that add at the same instant lose a tree,** as README.md warns. It happened in ten of ten scripted tries, but one person could hardly do it by hand.

## 2027-01-09, at f323ba5

The code is the same as in the review above, so I looked where that one didn't. I drove the built page in Chromium. All touch was emulated, and none of this was tried on a real phone.

**The figures on the page held.** For 1,179 random surveys, a separate model agreed exactly on the height, the volume, the account, each listed log, the nine cases and the ranges of height and volume. It agreed on the range of logs too, in the 640 where I cut the stem at every centimeter. The advice on where to stand was within 6% and 10 cm of a finer search, but for 18 trees under 2.4 m tall and one on a slope of 70°.

**These held too:** going Back to the page, with and without a change in another tab; Escape during a drag, and letting go outside the drawing; double clicks in "Log lengths"; 500 large trees at widths from 320 to 900; and a saved tally with a repeated number, trees out of order, 501 trees or too much rot. A tab that's still on the version from before the rot says that it can't save, and erases no tree's rot.

### Bugs, worst first

**1. On a phone, a swipe to scroll changes an entry if it begins on a slider.**
- Input: on a first visit, on a touch screen of 390 by 844, press "Add to tally". Scroll on toward the tally with a swipe straight up, which begins on the track of the slider under "Minimum narrow end", 295 px from the screen's left.
- Right: the page scrolls, and the tally still has 5 logs and 2.695 m³. She only scrolled, and her finger never touched the thumb or moved sideways.
- Seen: the page scrolls, and the minimum goes from 14 to 41.5 cm. The tally has 2 logs and 1.533 m³, also after a reload. There's no message, and the same swipe can carry the field off the screen. Undo takes it back, if she notices.
- The sliders for the distance, the top and the girth do the same: the girth went from 160 to 329 cm, and the tree to 14.361 m³. Each is 340 px wide, and lies between the drawing and "Add to tally". A bare slider on an empty page does this in Chromium too.

**2. A double tap on "Open" can change the opened tree's readings.**
- Input: on a first visit, on that screen, press "Add to tally". With tree 1's "Open" 570 px from the screen's top, double-tap it. Type 2.5 for the rot, and press "Save tree".
- Right: tree 1 is still 24 m away and 27.52 m tall, with 4 logs and 2.260 m³. She corrected only its rot, and README.md says that "Open" shows the tree's own entries.
- Seen: it opens with a distance of 41.5 m, and is saved as 47.58 m tall, with 6 logs and 2.767 m³. With "Open" 720 px from the top, the angle to the top becomes 47.5° instead.
- It happens with taps 100 or 250 ms apart, at 3 of the 26 places down the screen that I tried. I also saw it by touch at widths from 412 to 820, and by mouse at 860, but not at 1024 or wider.

**3. If the connection stalls, the tally has no figures and can't be downloaded for as long as that lasts.** No data is lost.
- Input: load the page on a first visit, and then have the server hold its answer to the request for `assets/worker-jobs-….js`, as a weak signal would. Add four trees, and set "Minimum narrow end" to 25.
- Right: 16 logs and 10.420 m³ within a second, as it gives with a good connection or with none at all. SPEC.md asks for a page that runs in the browser, with no server.
- Seen: "Cutting the tally again…", with blank totals and "Download CSV" disabled, for all of the five minutes that I held the answer. Nothing says that it's waiting for the network.

### For the owner to decide

- **Should the latest trees outlast a crash or a flat battery?** I added six trees over 45 s, and killed the browser 2 s after the last. It came back with one tree, and no notice. Killed 20 s after the last, it kept all six. The browser puts off writing to disk, and README.md's limits don't mention that.
- **Should Undo bring back a typed tree number?** Add a tree as 57, press Undo to mend an entry, and add it again. It's now tree 1. Undoing a "Save tree" that renumbered a tree likewise brings back the rest of the correction, but not the new number.
- **Should one stray key in "Log lengths" change the mill?** Type 6 and press Backspace twice, and 5.30 m is removed. Type 6 and press Backspace and then Enter, and 2.50 m is added. Either cuts the whole tally again, and only the list of lengths shows why.
