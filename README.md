# Timber in a Standing Tree

A forestry calculator that runs in the browser. It turns two sighting angles, a distance and a girth into a tree's height and the whole logs in it, and shows what a degree of error would change.

1. **Sight the tree.** Enter the distance, the angles to the top and the base (minus is below eye level), the girth at 1.3 m, the taper and any rot at the foot. Or drag the surveyor, the top or the base in the drawing. A swipe from anywhere else in it scrolls the page.
2. **Cut it for the mill.** Give the mill's lengths, its minimum narrow end, the trim and the stump. The page finds the cut that yields the most wood.
3. **Doubt the angles.** The stem is cut again with each angle higher and lower, and a chart shows where to stand so that an error matters least.
4. **Tally the stand.** "Add to tally" records the tree under a number. The tally lists up to 500 trees, cuts them all for the present mill and error, and totals them by tree and by length. A tree can be opened and corrected, or removed, and the whole tally downloaded as tally.csv.

The survey is saved in the browser as it's typed, and so is the tally. An edit can be undone until the page is reloaded, or another tab changes either.

If the saved survey can't be read, the page shows the first example under a notice that says so. The notice and the saved text both stay until her first edit. One that's refused, called off or changes nothing doesn't count, and nor does adding or removing a tree, but opening one does. The tally is saved apart, so damage to one leaves the other. If the tally can't be read, she can begin another, and its notice and text stay until she discards them. Each notice offers its text as a download. If several tallies have been damaged, the notice offers the newest text. "Discard it" discards just the one that was on offer, and the notice stays while there's another. As many are kept as the browser has room for, and a text that can't be kept isn't saved over.

    stet run --watch    # serves it at http://127.0.0.1:8080 (needs Node 22.15 or later)
    stet prove          # proves the claims
    stet test           # runs the tests, some of them in Chromium
    stet release        # writes the site to site/dist

It's written in Stet, whose pages are experimental. It has been tried only in Chromium.

## Limits

- **The keyboard doesn't move the surveyor.** Every entry can be typed.
- **Undo doesn't outlast a reload.** After "Start over" or an example, and then a reload, what she had entered is gone. So is a tree that was removed or cleared.
- **Undo doesn't bring back a typed tree number.** If a tree is added as 57 and that's undone, the page offers its own number again.
- **One key too many in "Log lengths" can change the mill.** Once the text there is empty, Backspace removes a length, and Enter can add one.
- **Two tabs have to take turns.** If both change the tally within a few milliseconds, the browser may lose one of the changes.
- **A button in the tally can miss its first press after a length is typed.** The length is added, and the next press works, unless it's quick enough to be half of a double press.
- **A stalled connection can hold up the tally's figures,** and its download, when more than three trees have to be cut. They come once the connection answers or fails.
- **A crash can lose the latest trees.** The browser puts off writing to disk for up to a minute, and the page gives no notice of what's gone.

## The rules, and what's proved

The proofs cover the calculations, for every entry that the page accepts. They don't cover the page around them: that a field or a button does the right thing, and that the answer reaches the screen, is only tested.

### Proved of one tree

These are claims about `Survey.appraise`, `misreading.cases`, `spread_of` and the functions that they call. None of the three can panic.

- **Stump, logs, trim and leftover top add up exactly to the height,** in whole centimeters, and none is negative. The logs lie end to end, with the entered trim before each. The stump is the mill's or the rot, whichever is higher, and at most the whole tree.
- **No log that's counted has any wood from below the top of the rot.**
- **Rot that's no higher than the mill's stump changes neither the stump nor the volume.** That it also leaves the choice of logs and the range of their count alone is only tested.
- **No log is counted if its narrow end is below the mill's minimum,** in the crown or below it. Every log has one of the mill's lengths.
- **No log that the mill would take is left in the top,** give or take a micrometer of thickness.
- **No other choice or order of the mill's lengths yields more,** cut end to end from the stump, with each log counted in whole liters. The volume is the sum of the listed logs. With the other entries the same, a taller tree never yields less.
- **The stem is as thick as the girth, the taper and the crown say,** apart from a micrometer or two of rounding, and it never thickens on the way up.
- **A base above eye level is handled like one below it,** with the distance on the level or along the slope. It takes from the height just what the same angle below would add.

Two formulas behind these rules are only tested:

- **The height.** No proof says what a tangent or a cosine is. Tests check the height against the law of sines, to the nearest centimeter.
- **A log's volume.** It's proved only to lie between the cylinders of the log's two ends, apart from rounding. Tests check that it's the volume of a cone with its tip cut off.

### Proved of an error in the angles

- **Each of the nine cases is the answer for its own angles.** The cases take each angle higher, as read or lower, and the middle one is the answer as read.
- **The ranges of height, volume and logs hold the answer for any angles within the error,** in tenths of a degree. For finer angles, it's only tested that the height stays in its range. If it does, the volume and the logs are proved to stay in theirs.
- **Each end of a range can really happen.** Some angles within the error give each end of the height's and the volume's range. Some height within its range gives each end of the range of logs, unless the page says "at worst".
- **A range is given just when all the angles within the error make a tree.**
- **The search that replaces "at worst" finds the exact range of logs for any mill,** if the height's range is at most 10 m wide and goes no higher than 60 m.

### Proved of the tally

These are claims about `Stand.cut`, `totals_of`, `tree_of`, `Tally` and `Book`.

- **A tallied tree has the cut and the range of volume that it would have alone,** with the same mill and error, even where its earlier figures are used again. So one tree's rot never changes another's figures.
- **The total logs and volume are the sums of the trees' figures.** The totals by length add up to them too. That each length shows its own share is only tested.
- **The total's range runs from the sum of the lows to the sum of the highs.** It's "Unsure" just when some tree has no range, and just those trees are named.
- **No number is used twice, the trees are in order, and there are at most 500.** The number that's offered for a new tree is free. Which free number is offered is only tested.
- **A tree that's added goes into the tally with its entries, including its rot.** The entered rot then goes back to 0, and no other entry changes. That a good tree is accepted, under the number that she typed, is only tested.
- **Adding, correcting or removing a tree changes no other.** "Open", "Cancel", an example and "Start over" change no tallied tree, and "Start over" keeps the mill and the error while there are trees. That "Open" shows the tree's own entries, and "Cancel" brings back hers, is only tested.

### Only tested

No proof covers the reading of typed numbers, storage in the browser, Undo, the download, dragging, the advice on where to stand, or anything that the page draws. A number's limits are checked when it's typed, and when saved text is read.

Page tests read the figures and drawings back, compare them with answers that were worked out separately, and check the sum, the minimum and the ranges on generated surveys. These rules must always hold too, and are tested on generated cases:

- **The tally's totals are the sums of the figures shown,** by tree and by length, and the download agrees with them.
- **A tallied tree shows just the figures that the page gives for it alone,** with the present mill and error.
- **A tallied tree's entries change or go only when she saves it, removes it, clears the tally, undoes or redoes.**
- **Once she has left the field of lengths, it shows just the lengths that are cut,** and a reload keeps them.
- **No example is shown in place of her saved survey without a notice.** That's tested up to her first edit, which ends the notice. Opening a tallied tree counts as an edit.
- **A run of presses on Undo or Redo takes as many steps as there were presses,** as far as there are steps, at any pace.
- **A swipe to scroll, or the second half of a double press on any other button, never changes an entry or the tally.** Touch is only emulated in these tests. A swipe from the surveyor or a ring is a drag.
- **No tree is recorded after one of its entries was refused,** until she has mended it or been stopped once, or the refusal is forgotten as "Slips of the hand" says.
- **An unreadable tally's text can be downloaded until she discards that text,** once she has discarded any newer ones.
- **Every figure in the drawing of the tree can be read,** on a phone or a wide screen. None covers other words, a ring or the surveyor, or is cut off.

## What the brief left open

- **The distance** can be on the level, or along the line of sight to the base. The tree is taken to stand upright.
- **The taper** is the diameter lost in each meter. In the crown, which is an editable share of the height, the stem narrows to a point. Without that, a slender stem would end in a thick log at its very tip. A crown of 0 gives the plain taper all the way up.
- **Trim** is cut from each log's wide end, so the narrow end that's judged is the one that the saw leaves. It isn't counted as usable.
- **Diameters and volumes are rounded down.** Nothing is taken off for bark or sweep, or for any rot but that at the foot.
- **The error** is 1° unless it's changed. The nine cases show each angle higher, as read or lower by that much. The ranges also cover every smaller error, so they can be wider than the nine cases. If any such error makes no tree, no range is given.
- **The chart of where to stand** takes her eye to be 1.6 m above the ground, and the slope to run evenly from her feet to the base. It goes by the nine cases alone, which can put it about 1% low at 5° of error.
- **The range of logs** takes a fresh cut for each centimeter of height, since the count can change and change back. Where that would take over about 50 ms, as it may with five lengths or more, the page first gives a wider range that's sure to hold, and says "at worst". Once the edits pause, a full search in the background replaces it, usually within a second. "At worst" stays if even that would take more than several seconds.
- **A figure in the drawing of the tree** goes beside its line, or else at the nearest place that's clear of the other figures, the rings, the surveyor, the trunk and the edges. The words about dragging are under the drawing.
- **A typed log length** is added by Enter or by leaving the field, as one step of Undo, and never before. Leaving always empties the text, with a message if the length is refused or would be a ninth. Escape empties it and adds nothing. Removing a length by its ×, or looking at another window, isn't leaving the field.
- **A tree** has to be over 1.3 m and at most 150 m tall, and a mill has up to eight lengths. Each field says what it takes if an entry is refused.
- **The three usual tapers** are only starting points, and aren't figures for any species.

## Rot at the foot

- **The rot** is how far up from the ground the wood is bad, from 0 to 10 m. Where it's higher than the mill's stump, it's all counted as stump, and the cut begins above it with the first log's trim. "Stump height" keeps what was typed. The nine cases and the ranges use the same rot.
- **Rot that reaches past the top** is accepted, and makes the whole tree stump. The stump is then the tree's height, so that the parts still add up.
- **If there are no logs,** and the rot is higher than the mill's stump, the reason names the rot, whether the stem above it is too short or too thin. A mill with no lengths is still told to add one.
- **The rot belongs to its tree.** "Add to tally" sets the field back to 0 in the same step of Undo, unless the tree is refused. "Save tree" and "Cancel" bring back the rot that she had entered before "Open", as they do her other entries. "Start over" sets it to 0, and an example leaves it alone.
- **A survey or a tally that was saved without it** opens with no rot.

These must always hold, and the list of what's proved says how each is checked:

- **No log that's counted has any wood from below the top of the rot.**
- **Rot that's no higher than the mill's stump changes no answer.**
- **One tree's rot never changes another tree's figures.**

## The tally's rules

- **A tree's number** is 1 to 9999, in digits alone, so "1,000" is refused and never read as 1. The page offers one more than the highest, or the lowest free one after 9999. A used or bad number, angles that make no tree and a 501st tree are refused with the reason. A number that's typed isn't saved until its tree is.
- **The total's range** is from the sum of the lows to the sum of the highs. It's "No change" if those are equal, and "Unsure", with the trees' numbers, if any tree has no range.
- **While the tally is being cut again,** it says so, its figures are blank, and it can't be downloaded. Trees can still be added, opened and removed. The list shows 25 at a time, and the totals and the download cover them all.
- **A correction** changes the tally only on "Save tree". That or "Cancel" brings back the entries from before, and a change to the mill or the error stays. Opening another tree, an example, "Start over", removing the open tree or clearing the tally cancels it first. "Open" on the open tree keeps what's been typed. Like the entries, an open tree outlasts a reload and is the same in every tab.
- **Undo** takes back adding, saving, removing or clearing as one step each, and "Open" and "Cancel" too. Undoing "Save tree" opens the tree again, with the correction unsaved.
- **"Clear the tally"** asks first, and asks again if another tab changed the tally meanwhile.
- **The examples and "Start over"** never touch a tallied tree. While there is one, "Start over" keeps the mill and the error.
- **The download** is plain ASCII, so its header says "deg" and "m3".

## Slips of the hand

- **A finger on a slider** changes its entry once it has moved sideways, or when it lifts after a tap. A swipe up or down only scrolls, and leaves no step of Undo. A drag that the browser interrupts is called off.
- **A refused entry stops the next "Add to tally" or "Save tree",** if it's one of the tree's, and not the mill's or the error. The message names each such entry and what it still reads, and a later press records the tree as shown. Typing that's called off by Escape neither refuses nor mends.
- **A good value mends a refusal,** whether it's typed, or comes from a slider, a drag, a usual taper or an example. Undo and Redo don't. "Open", "Start over", a reload and anything that cancels a correction forget it. A refusal belongs to the tab where it was typed.
- **Every press of Undo or Redo takes one step,** however soon it follows another press of either, by mouse, finger, Enter or Space. A double click takes two, and a held key one. Once there's no step left, further presses on that spot or of that key do nothing, and Space doesn't scroll the page. A quick press that strays up to 40 pixels onto any other button, such as "Start over", does nothing either.
- **A double press on any other button acts once,** by mouse, finger or key, and so does a held key. A press is the second half if it comes within half a second of the last, and is Enter or Space, or lands on the same button or within 40 pixels of the first. It then does nothing, whatever has come to be there, even Undo or Redo. If she goes on pressing one of those two, the later presses count. A table's buttons for paging count every press.

## The code

| In site/src | |
|-|-|
| rules/ | The forestry and its claims, with no vars or views. Start at survey.stet, at spread.stet for the ranges, and at book.stet and stand.stet for the tally |
| rules/proofs/ | The longer lemmas |
| drawing/ | The drawings' geometry, where the figures go, and what a drag does |
| field_book.stet | The saved survey and tally, the edit in progress and Undo |
| kept_texts.stet | The texts of tallies that couldn't be read |
| presses.stet | Drops the second half of a double press, for the whole page, but lets each press of Undo and Redo count |
| tally_figures.stet | The tally's figures, cut in the background if more than three trees need it |
| views/ | The page's parts, each beside its styles and tests |

The page uses Stet's look, data table, MultiSelect, dialog, toasts, icons and undo. MultiSelect's own custom entries are left off, since they would split "4,5" into two lengths, and what's typed is offered as an option instead. The nine cases are a list of small drawings and not a data table, since their place in the grid is what matters.
