# Timber in a Standing Tree

A forestry calculator that runs in the browser. It turns two sighting angles, a distance and a girth into a tree's height and the whole logs in it, and shows what a degree of error would change.

1. **Sight the tree.** Enter the distance, the angles to the top and the base (minus is below eye level), the girth at 1.3 m and the taper. Or drag the surveyor, the top or the base in the drawing.
2. **Cut it for the mill.** Give the mill's lengths, its minimum narrow end, the trim and the stump. The page finds the cut that yields the most wood.
3. **Doubt the angles.** The stem is cut again with each angle higher and lower, and a chart shows where to stand so that an error matters least.

The survey is saved in the browser, and an edit can be undone.

    stet run --watch    # serves it at http://127.0.0.1:8080 (needs Node 22.15 or later)
    stet prove          # proves the claims
    stet test           # runs the tests, some of them in Chromium
    stet release        # writes the site to site/dist

It's written in Stet, whose pages are experimental. It has been tried only in Chromium.

## The rules, and what's proved

These are proved for every survey that the page accepts.

- **Stump, logs, trim and leftover top add up exactly to the height,** in whole centimeters. None of them is negative, and no two logs overlap.
- **No log is counted if its narrow end is below the mill's minimum.** That's proved of the stem's diameter, and again straight from the girth and the taper. Every log has one of the mill's lengths.
- **No other choice or order of those lengths, cut end to end from the stump, yields more,** with each log counted in whole liters. The formula for a log's volume is only tested.
- **A base above eye level is handled like one below it.** With such a base the height is never more than the top's rise above the eye, and with a base below, it's never less. For a distance on the level, turning the scene upside down gives the same height. That the height is right to the nearest centimeter is only tested, against the law of sines.

The rest is only tested: the crown's shape, the shifts with error, the advice on where to stand, the reading of typed numbers, and all that the page draws. Page tests read the figures and drawings back, and compare them with answers that were worked out separately.

## What the brief left open

- **The distance** can be on the level, or along the line of sight to the base. The tree is taken to stand upright.
- **The taper** is the diameter lost in each meter. In the crown, which is an editable share of the height, the stem narrows to a point. Without that, a slender stem would end in a thick log at its very tip. A crown of 0 gives the plain taper all the way up.
- **Trim** is cut from each log's wide end, so the narrow end that's judged is the one that the saw leaves. It isn't counted as usable.
- **Diameters and volumes are rounded down.** Nothing is taken off for bark, sweep or rot.
- **The error** is 1° unless it's changed. The range covers nine cases, with each angle higher, as read or lower. If any of them makes no tree, no range is given.
- **A tree** has to be over 1.3 m and at most 150 m tall, and a mill has up to eight lengths. Each field says what it takes if an entry is refused.
- **The three usual tapers** are only starting points, and aren't figures for any species.

## The code

| In site/src | |
|-|-|
| rules/ | The forestry and its claims, with no vars or views. Start at survey.stet |
| drawing/ | The drawings' geometry, and what a drag does |
| field_book.stet | The saved survey, the edit in progress and Undo |
| views/ | The page's parts, each beside its styles and tests |

The page uses Stet's look, data table, MultiSelect, toasts, icons and undo. MultiSelect's own custom entries are left off, since they would split "4,5" into two lengths, and what's typed is offered as an option instead. The nine cases are a list of small drawings and not a data table, since their place in the grid is what matters.
