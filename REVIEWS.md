# Reviews

## 2027-01-09, at f1f2fad

I drove the built page in Chromium with mouse, key and emulated touch events, at widths from 390 to 1920.

**The figures held.** I downloaded eight tallies of 500 random trees, each for another mill, and compared them with a separate model. Every height, stump and "Unsure" agreed, the parts added up, no last log was under the minimum, and the totals were the sums. Volumes and their ranges agreed within 2 liters, or within 9 for the largest trees, which hold over 1,000 m³. That largest tally took about 8 s to cut, and typing went on working.

**I also tried** rot at, above and past the stump and the top; odd typed numbers; very steep sightings; pressing buttons twice; correcting, renumbering, dragging and undoing; two tabs; the list's pages; damaged and cut-short saved text; full storage; and losing the network once the page had loaded.

### Bugs, worst first

**1. A double click on "Save tree" adds a tree that she never asked for.**
- Input: on a first visit, in a window 1280 wide, press "Add to tally" and then "Open" on tree 1. Type 2.5 for the rot, and double-click "Save tree".
- Right: 1 tree, 4 logs and 2.260 m³. She only pressed "Save tree", which corrects a tree and never adds one. A double click on "Cancel" or "Remove" acts just once.
- Seen: 2 trees, 9 logs and 4.955 m³, also after a reload. Tree 2 is made of the entries that were set aside, and "Added tree 2 to the tally." takes the place of "Saved tree 1."
- It happens with clicks 100 or 250 ms apart, at 1920 wide, and with a double tap at 1024 wide, but not at 768 or 390. Pressing Enter twice in "Tree number" also saves and then adds.

**2. If a tally is damaged while an earlier one's notice is still up, its text can no longer be downloaded once she adds a tree.**
- Input: replace the saved tally with `FIRST`, reload, and add two trees, leaving the notice up. Cut the last nine characters off the saved tally, and reload. Add a tree, and press "Download the tally's text".
- Right: the text that holds the two trees is still on offer. README.md says that a damaged tally's "notice and text stay until she discards them", and she has discarded nothing.
- Seen: the download holds only `FIRST`, though it held the two trees before she added one. After "Discard it" and a reload there's no notice. The newer text is still in the browser's storage, but nothing on the page offers it.

**3. After a length is typed, the first press of a button in the tally does nothing.** No data is lost.
- Input: with three trees tallied, type 6 in "Log lengths". Without pressing Enter, scroll down and press "Download CSV".
- Right: the length is added and the file downloads. "Add to tally" works at the first press in the same situation.
- Seen: the length is added, but there's no file and no message. A second press gives the file. "Open" and "Remove" miss the first press too, by mouse or by touch.

### For the owner to decide

Each of these may be deliberate, but could cost her a tree or give a wrong total.

- **Should a double click on "Add to tally" add two trees?** With 2.5 m of rot in the first tree, it adds that tree and then a copy with no rot, for 4.955 m³ in place of 2.260. A double tap on a phone does the same.
- **Should a refused entry stop "Add to tally" and "Save tree"?** Type 250 for the rot, meaning centimeters, and press either. A passing message says that the rot wasn't changed, but the tree is recorded as sound, with 2.695 m³. A girth of 99.25 likewise records the girth that was there before. The list has no column for rot, so that slip is hard to find later.
- **Should just looking at a tree end the notice about a damaged survey?** With a minimum of 25 cm, my three trees totaled 1.143 m³. I damaged the saved survey, reloaded, and pressed "Open" and then "Cancel". The notice and its download were gone, the example stood as her survey, and the total was 2.343 m³, for the example's minimum of 14 cm. README.md says that opening a tree counts as an edit, but also that no example is shown without a notice.
- **Should a removed tree be so easy to lose for good?** "Remove" doesn't ask, and Undo is gone after a reload, or after she types in an entry in another tab. Both are stated in README.md.
- **Should a new number outlast a reload, as the rest of a correction does?** Open tree 1, type 9 for its number and 130 for its girth, and reload. The girth is 130, but the number is 1 again. This is stated too.
- **Two tabs that add at the same instant lose a tree,** as README.md warns. It happened in ten of ten scripted tries, but one person could hardly do it by hand.
