# Timber in a Standing Tree

This page tells a timber surveyor how much usable wood is in a tree before it's felled. She enters her distance from the tree, the angles to its top and its base, and its girth. The page works out the height, finds the logs that yield the most for her mill, and shows what a slightly wrong angle would change. She can then add the tree to a tally of the whole stand.

It runs in the browser with no server, and saves her work there. It's written in Stet, whose pages are experimental, and has been tried only in Chromium.

## Start it

You need Stet, and Node 22.15 or later. Run the first command in this folder, and open http://127.0.0.1:8080.

    stet run --watch    # serves the page
    stet prove          # proves the claims
    stet test           # runs the tests, some of them in Chromium
    stet release        # writes the site to site/dist

## Measure a tree and tally it

A first visit shows an example tree. These steps replace it with one of your own.

1. **Sight the tree.** Type 20 for "Distance", 45 for "Angle to the top" and -10 for "Angle to the base", since a minus means below eye level. Type 140 for "Girth at chest height". The page shows a height of 23.53 m, a usable volume of 1.791 m³ and 4 whole logs.
2. **Cut it for the mill.** Leave the mill as it is, with lengths of 4.10, 4.70 and 5.30 m. The page lists two logs of 5.30 m and then two of 4.10 m. It accounts for the height as 30 cm of stump, 1,880 cm of logs, 40 cm of trim and 403 cm of leftover top, which make 2,353 cm.
3. **Doubt the angles.** With 1.0° of error, the height could be 22.48 to 24.60 m, and the volume 1.738 to 1.831 m³. A chart shows where to stand so that an error matters least.
4. **Tally the stand.** Press "Add to tally", and the page says "Added tree 1 to the tally." For a stouter tree with a rotten foot, type 180 for the girth and 2.5 for "Rot at the foot", and press it again. The page now says "Tally: 2 trees, 8 logs, 4.502 m³".

At the foot of the page, you can see the totals by length, open a tree to correct it, remove one, or download the tally as tally.csv.

## What's proved, and what's only tested

The proofs hold for every entry that the page accepts. They cover how the height is divided, which logs count, that no other cut yields more, the ranges that an error allows, and the tally's sums. Working out a tree's cut, its nine cases and its ranges is also proved never to panic.

Two formulas beneath those proofs are only tested. No proof says what a tangent or a cosine is, so tests check the height against the law of sines. A log's volume is proved only to lie between the cylinders of its two ends, apart from rounding, and tests check that it's that of a cone with its tip cut off.

The rest of the page is only tested too. That includes what each field and button does, the reading of typed numbers, saving, Undo, the download, dragging, the advice on where to stand, and all that's drawn. The tests read the page back and compare it with answers that were worked out separately. They also check the sum, the minimum and the ranges on generated surveys.

## The rules

A rule is only tested unless it's listed as proved. Every proved rule must always hold, and so must those marked *(always)*, which are tested on generated cases.

### The height and the stem

Proved:

- **A base above eye level is handled like one below it.** It takes from the height just what the same angle below would add, whether the distance is on the level or along the slope.
- **The stem is as thick as the girth, the taper and the crown say,** apart from a micrometer or two of rounding, and it never thickens on the way up.

Only tested:

- **The height** is found to the nearest centimeter, and the tree is taken to stand upright. A distance along the slope follows the line of sight to the base. The angles make a tree only if it's over 1.3 m and at most 150 m tall.
- **The taper** is the diameter lost in each meter, from the girth at 1.3 m. The three usual tapers are starting points, and not figures for any species.
- **The crown** is a share of the height in which the stem narrows to a point. A crown of 0 gives the plain taper all the way up.
- **Diameters and volumes are rounded down.** Nothing is taken off for bark or sweep, or for any rot but that at the foot.

### The cut

Proved:

- **Stump, logs, trim and leftover top add up exactly to the height,** in whole centimeters, and none is negative. The logs lie end to end, with the entered trim before each, at its wide end.
- **No log is counted if its narrow end is below the mill's minimum,** in the crown or below it. Every log has one of the mill's lengths.
- **No log that the mill would take is left in the top,** give or take a micrometer of thickness.
- **No other choice or order of the mill's lengths yields more,** cut end to end from the stump, with each log counted in whole liters. The usable volume is the sum of the listed logs, without their trim. With the other entries the same, a taller tree never yields less.

### Rot at the foot

The rot is how far up from the ground the wood is bad, from 0 to 10 m.

Proved:

- **No log that's counted has any wood from below the top of the rot.** The stump is the mill's or the rot, whichever is higher. Rot that reaches past the top is accepted, and makes the whole tree stump.
- **Rot that's no higher than the mill's stump changes neither the stump nor the volume.** That it changes no other answer either is only tested *(always)*.
- **The rot belongs to its tree.** It never changes another tree's figures, and it goes back to 0 when a new tree is added.

Only tested:

- **The nine cases and the ranges use the same rot,** and "Stump height" keeps what was typed.
- **If there are no logs,** and the rot is higher than the mill's stump, the reason names the rot, whether the stem above it is too short or too thin. A mill with no lengths is still told to add one.
- **The field keeps its rot** if the tree is refused, or if she picks an example. "Start over" sets it to 0. A survey or a tally that was saved without it opens with no rot.

### An error in the angles

The error is 1° unless it's changed.

Proved:

- **Each of the nine cases is the answer for its own angles.** The cases take each angle higher, as read or lower by the error, and the middle one is the answer as read.
- **The ranges of height, volume and logs hold the answer for any angles within the error,** in tenths of a degree, so they can be wider than the nine cases. For finer angles, it's only tested that the height stays in its range. If it does, the volume and the logs are proved to stay in theirs.
- **Each end of a range can really happen.** Some angles within the error give each end of the height's and the volume's range. Some height within its range gives each end of the range of logs, unless the page says "at worst".
- **A range is given just when all the angles within the error make a tree.**
- **The search that replaces "at worst" finds the exact range of logs for any mill,** if the height's range is at most 10 m wide and goes no higher than 60 m.

Only tested:

- **The range of logs** takes a fresh cut for each centimeter of height, since the count can change and change back. If that would take over about 50 ms, as it may with five lengths or more, the page first gives a wider range and says "at worst". Once the edits pause, a search in the background replaces it, usually within a second. "At worst" stays if even that would take more than several seconds.
- **The chart of where to stand** takes her eye to be 1.6 m above the ground, and the slope to run evenly from her feet to the base. It goes by the nine cases alone, which can put it about 1% low at 5° of error.

### The tally

Proved:

- **A tallied tree has the cut and the range of volume that it would have alone,** with the same mill and error, even where its earlier figures are used again.
- **The total logs and volume are the sums of the trees' figures,** and the totals by length add up to them too.
- **The total's range runs from the sum of the lows to the sum of the highs.** It's "Unsure" just when some tree has no range, and just those trees are named.
- **No number is used twice, the trees are in order, and there are at most 500.** The number that's offered for a new tree is free.
- **A tree that's added goes in with all its entries,** and none of hers changes but the rot.
- **Adding, correcting or removing a tree changes no other.** "Open", "Cancel", an example and "Start over" change no tallied tree, and "Start over" keeps the mill and the error while there are trees.

Only tested:

- **The page shows those figures and sums** for the present mill and error, each length shows its own share, and the download agrees with them *(always)*. A range whose ends are equal reads "No change".
- **A tallied tree's entries change or go only when she saves it, removes it, clears the tally, undoes or redoes** *(always)*.
- **A good tree is accepted under the number that she typed.** That's 1 to 9999, in digits alone, so "1,000" is never read as 1. The page offers one more than the highest, or the lowest free one after 9999. A used or bad number, angles that make no tree and a 501st tree are refused with the reason. A typed number isn't saved until its tree is.
- **"Open" shows a tree's own entries,** and on the open tree it keeps what's been typed. A correction changes the tally only on "Save tree". That or "Cancel" brings back her entries from before, rot and all, but a change to the mill or the error stays. Opening another tree, an example, "Start over", removing the open tree or clearing the tally cancels the correction first.
- **"Clear the tally" asks first,** and asks again if another tab changed the tally meanwhile.
- **While the tally is being cut again,** it says so, its figures are blank, and it can't be downloaded. Trees can still be added, opened and removed.
- **The list shows 25 trees at a time,** and the totals and the download cover them all. The download is plain ASCII, so its header says "deg" and "m3".

### Typing

- **A number's limits are checked** when it's typed, and when saved text is read. Each field says what it takes if an entry is refused.
- **A refused entry stops the next "Add to tally" or "Save tree"** *(always)*, if it's one of the tree's, and not the mill's or the error. The message names each such entry and what it still reads, and a later press records the tree as shown. A refusal belongs to the tab where it was typed.
- **A good value mends a refusal,** whether it's typed, or comes from a slider, a drag, a usual taper or an example. Undo and Redo don't. "Open", "Start over", a reload and anything that cancels a correction forget it. Typing that's called off by Escape neither refuses nor mends.
- **A typed log length** is added by Enter or by leaving the field, and never before. A mill has up to eight. Leaving always empties the text, with a message if the length is refused or would be a ninth. Escape empties it and adds nothing. Removing a length by its ×, or looking at another window, isn't leaving the field.
- **Once she has left the field of lengths, it shows just the lengths that are cut,** and a reload keeps them *(always)*.

### The drawing, and swipes

- **The surveyor, the top and the base can be dragged,** by mouse or finger. The words about dragging are under the drawing.
- **Every figure in the drawing of the tree can be read,** on a phone or a wide screen *(always)*. It goes beside its line, or else at the nearest place that's clear of other words, the rings, the surveyor, the trunk and the edges.
- **A swipe to scroll never changes an entry or the tally** *(always)*, and leaves no step of Undo. A swipe from the surveyor or a ring is a drag, and one from anywhere else in the drawing scrolls.
- **A finger on a slider** changes its entry once it has moved sideways, or when it lifts after a tap. A drag that the browser interrupts is called off.

### Undo

- **An edit can be undone** until the page is reloaded, or another tab changes the survey or the tally.
- **Each of these is one step:** a typed length, adding a tree along with the reset of its rot, saving or removing a tree, clearing the tally, "Open" and "Cancel". Undoing "Save tree" opens the tree again, with the correction unsaved.
- **Every press of Undo or Redo takes one step,** as far as there are steps, however soon it follows another press of either *(always)*. That goes for a mouse, a finger, Enter and Space. A double click takes two, and a held key one. Once there's no step left, further presses on that spot or of that key do nothing, and Space doesn't scroll the page.

### Double presses

- **A double press acts once,** by mouse, finger or key, and so does a held key. Only Undo, Redo and a table's buttons for paging count every press.
- **A press is the second half** if it comes within half a second of the last, and is Enter or Space, or lands on the same button or within 40 pixels of the first. That includes one that strays from Undo or Redo onto another button, such as "Start over".
- **A second half does nothing, whatever has come to be there** *(always)*, even Undo or Redo. If she goes on pressing one of those two, the later presses count.

### Saving, and damaged text

- **The survey is saved as it's typed, and so is the tally.** The entries and an open tree outlast a reload, and are the same in every tab. The tally is saved apart, so damage to one leaves the other.
- **If the saved survey can't be read, the first example stands in, and never without a notice** *(always)*. The notice offers the text as a download, and both stay until her first edit. Opening a tree counts as an edit. Adding or removing one doesn't, and nor does an edit that's refused, is called off or changes nothing.
- **If the tally can't be read, she can begin another, and a notice offers its text as a download until she discards that text** *(always)*. If several have been damaged, the notice offers the newest. "Discard it" discards just that one, and the notice stays while there's another. As many are kept as the browser has room for, and a text that can't be kept isn't saved over.

## Limits

- **The keyboard doesn't move the surveyor.** Every entry can be typed.
- **Undo doesn't outlast a reload.** After "Start over" or an example, and then a reload, what she had entered is gone. So is a tree that was removed or cleared.
- **Undo doesn't bring back a typed tree number.** If a tree is added as 57 and that's undone, the page offers its own number again.
- **One key too many in "Log lengths" can change the mill.** Once the text there is empty, Backspace removes a length, and Enter can add one.
- **A button in the tally can miss its first press after a length is typed.** The length is added, and the next press works, unless it's quick enough to be half of a double press.
- **Two tabs have to take turns.** If both change the tally within a few milliseconds, the browser may lose one of the changes.
- **A stalled connection can hold up the tally's figures,** and its download, when more than three trees have to be cut. They come once the connection answers or fails.
- **A crash can lose the latest trees.** The browser puts off writing to disk for up to a minute, and the page gives no notice of what's gone.
- **Touch is only emulated in the tests.**

## The code

A file's tests are beside it, under the same name with .tests. Those of the buttons that take a step are beside their views.

| In site/src | What's there |
|-|-|
| app.stet | The page's outline. Its tests are those of the page as a whole |
| presses.stet | Drops the second half of a double press, except on buttons that count every press |
| rules/ | The forestry and its claims, with no vars or views. Start at survey.stet, at spread.stet for the ranges, and at book.stet and stand.stet for the tally |
| rules/proofs/ | The longer lemmas |
| drawing/ | The drawings' geometry, where the figures go, and what a drag does |
| state/field_book.stet | All that she has entered, and the steps that change it at one press |
| state/editing.stet | The edit that's under way, such as typing or a drag |
| state/refusals.stet | Which refused entries stop a tree from being recorded, and what ends that |
| state/history.stet | Undo and Redo |
| state/saved_survey.stet | The saved survey, and the example that stands in for a damaged one |
| state/saved_tally.stet | The saved tally, and the texts of damaged ones |
| state/tree_figures.stet | The entered tree's figures, and the search that replaces "at worst" |
| state/tally_figures.stet | The tally's figures, cut in the background if more than three trees need it |
| views/ | The page's parts, each beside its styles. Both notices of damaged text are in unread.stet |
| rot.tests, corrections.tests | The tests of two subjects that run through many files |
| helpers.tests | What the tests share |

The page uses Stet's look, data table, MultiSelect, dialog, toasts, icons and undo. MultiSelect's own custom entries are left off, since they would split "4,5" into two lengths, and what's typed is offered as an option instead. The nine cases are a list of small drawings and not a data table, since their place in the grid is what matters.
