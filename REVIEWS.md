# Reviews

## 2027-01-07, at 8609649

One bug, in speed and memory. No wrong ink, wrong count, lost file or panic was found.

### Bug: slanted shapes that lie side by side take minutes, though none overlaps another

This prints 600 stripes, each 0.5 by 600 mm, with 0.5 mm between them. With the argument `turned`, the whole picture and its hatch are turned by 53 degrees, which rounds no corner.

```python
import json, sys
c, s, d = (.6, .8, [3, 4]) if sys.argv[1] == "turned" else (1, 0, [1, 0])
def at(x, y): return [round(c * x - s * y, 3), round(s * x + c * y, 3)]
print(json.dumps({"pens": [{"name": "a"}], "shapes": [
    {"pen": "a", "spacing": 0.2, "direction": d,
     "points": [at(i, 0), at(i + .5, 0), at(i + .5, 600), at(i, 600)]} for i in range(600)]}))
```

**The right answer** is that both take a few seconds, since both have the same 1,800,000 strokes and 600 lifts, and nothing is hidden. It isn't one of the three slow kinds in README.md, which the owner has accepted: no shape has two strokes on a line, no shapes overlap, and there are only 600 of them.

**What the program did:**

| Drawing | `upright` | `turned` |
|-|-|-|
| As above | 2.4 s | **149 s** |
| Only the last stripe is filled, at spacing 0.01 (60,000 strokes) | 0.2 s, 23 MB | **11 s, 2.5 GB** |

README.md's warning about memory is for edges that a shape's lines cross, and no other stripe's edge touches this one. A sunburst is slow too: 720 wedges of radius 400 that don't overlap, at spacing 0.3 with `direction` [1, 1] and `cross` [1, -1], took 22 s.

### For the owner to decide

README.md or NOTES.md names each of these, and each could hurt.

- **Should a cross-hatched shape ink its own edge twice?** Take the square from (0, 0) to (4, 4), at spacing 1, with `direction` [1, 0] and `cross` [0, 1]. The first layer draws the stroke `0,0 4,0`, and the second draws the link `3,0 2,0` on top of it. An outline makes that three passes. The ticket on outlines says that inking an edge twice can tear the paper. `"join": false` removes the links, but the stroke still lies under the outline.
- **Should a parallel `cross` be reported?** With `direction` [1, 0] and `cross` [-2, 0], the run exits with 0 and says nothing, and the area that was meant to be darkest gets one layer. This is NOTES.md's first open question.
- **Should the message say that the layers share the limit on lines?** A 500.001 by 500 rectangle at spacing 0.001, hatched across and up, is refused as spanning "more than 1,000,000 hatch lines", though each layer has about half of that. This goes with NOTES.md's second open question.

### What was tried

- About 5,500 random drawings and both examples, against a separate checker in exact fractions. It compared both layers' strokes, links, needless lifts, outline runs, the SVGs, the preview and the counts. The drawings had crosses, unjoined and unfilled shapes, twins and retraced edges, on a grid of micrometers, on small grids full of ties and across the whole page. All agreed.
- About 60 odd JSON files: exponents, huge numbers, repeated fields, `null`, deep nesting, a byte order mark, a file cut short, two documents, and many wrong `cross` values. Numbers in quotes are accepted as lengths. `6.123e-17` is rightly refused as a coordinate, but as "out of range" and not for its decimals.
- Folders and drawings reached through links, hard links, slow pipes, names that aren't UTF-8, the drawing named like an output or a draft, leftovers, and a full standard output. A read-only output wasn't tested, since the review ran as root.
- 300 runs that were killed at random moments over an older plot, 28 of them partway through replacing it. No folder had two plots, or a preview without the rest.
- Exactly 1,000,000 lines and 5,000,000 strokes with `cross`, and one more of each. If an outline passes the limit, the message still suggests a wider spacing.
- A halftone, ridge lines, waves, rings, a spiral, a spirograph, a coast of 200,000 corners, 3,000 crossed sticks, 3,000 twins and a cross-hatched pile of 10,000 circles. The slowest took 31 s. README.md's sheet behind bars with no gaps still takes over 3 GB, which the owner has accepted.
