# Reviews

## 2027-01-07, second review, at 1cd6e30

Two bugs, both in speed. No wrong ink, wrong count, lost file or panic was found. The code hasn't changed since the review below, so its bug is still open too.

### Bug 1: outlining one shape with many holes takes minutes, if the bridges start at one corner

This prints a 300 mm plate with 10,000 round holes, as one outlined shape. With the argument `corner`, the outline goes back to its first point after each hole, which is the simplest way for a script to add holes. With `side`, each bridge goes straight to the left edge.

```python
import json, sys
from math import cos, sin, pi
def ring(x, y, r, n): return [[round(x + r * cos(2*pi*i/n), 3), round(y + r * sin(2*pi*i/n), 3)] for i in range(n)]
points = [[0, 0], [300, 0], [300, 300], [0, 300], [0, 0]]
for y in range(2, 300, 3):
    for x in range(2, 300, 3):
        hole = ring(x - .5, y - .5, 1, 16)
        home = [0, 0] if sys.argv[1] == "corner" else [0, y]
        points += [home] + hole + [hole[0], home]
print(json.dumps({"pens": [{"name": "a"}], "shapes": [{"outline": "a", "points": points}]}))
```

**The right answer** is that both take seconds, since they have the same number of corners, no bridge is drawn, and `pen-a.txt` is the same for both, byte for byte. It isn't one of README.md's three slow kinds: there's one shape, and no hatch line.

**What the program did:** `side` took 3.7 s, and `corner` took **444 s**. A plate with 3,600 holes took 35 s.

### Bug 2: one detailed shape in front slows every small shape behind it, even if it hides nothing

This prints a halftone of 40,000 dots, and an unfilled mat with a window of 100,000 corners, about as many as a traced coast has. Every dot is well inside the window. The argument `front` or `back` says where the mat is listed.

```python
import json, sys
from math import cos, sin, pi
def ring(x, y, r, n): return [[round(x + r * cos(2*pi*i/n), 3), round(y + r * sin(2*pi*i/n), 3)] for i in range(n)]
window = ring(0, 0, 290, 100000)
mat = {"points": [[300, 0], [300, 300], [-300, 300], [-300, -300], [300, -300], [300, 0]] + window + window[:1]}
dots = [{"pen": "a", "spacing": 0.3, "direction": [1, 0], "points": ring(x, y, 0.8, 8)}
        for x in range(-200, 200, 2) for y in range(-200, 200, 2)]
print(json.dumps({"pens": [{"name": "a"}], "shapes": [mat] + dots if sys.argv[1] == "front" else dots + [mat]}))
```

**The right answer** is that both take seconds, since the mat touches no dot and all the files are the same, byte for byte. It isn't one of the three slow kinds: no dot has two strokes on a line, no shapes overlap, and the same 40,001 shapes are quick in the other order. Unlike the bug in the review below, it needs no long slanted shapes.

**What the program did:** `back` took 1.9 s, and `front` took **214 s**. With 10,000 square tiles behind a mat that does hide some, a window of 100 corners took 0.2 s, one of 20,000 took 6.5 s, and one of 100,000 took 52 s.

### For the owner to decide

Each of these follows from a rule or a gap in README.md or NOTES.md, and each could hurt.

- **Should two neighbors' links ink their shared edge twice?** It takes no `cross` and no outline. Fill the rectangles (0, 0) to (4, 5) and (4, 1) to (8, 5) with one pen, at spacing 1 and `direction` [1, 0]. Both link `4,2` to `4,3`. If the second starts at (4, 0), their links alternate, and draw a solid line along a seam where the hatch lines meet exactly. `"join": false` avoids both.
- **Should outlines that are under a micrometer apart count as one edge?** Outline the triangle (0, 0), (300, 100), (0, 100), and behind it (0, 0), (100, 0), (100, 33.333). The last corner is meant to be on the first triangle's edge, but three decimals can't put it there. So 105 mm of that edge is inked twice, at most 0.0004 mm apart. With the corner at (99, 33) it's inked once. The ticket on outlines says that a second pass can tear the paper.

### What was tried

- 400 random stacks of up to 60 shapes with up to 150 corners, against builds of the two earlier versions, from before outlines (b767110) and before `cross` (a0d2b8a). All files and counts were the same, as rule 14 asks.
- The same stacks with each polygon's first corner moved, its order reversed and corners repeated, which changed no fill. Adding `cross` to one pen's shapes left every other run as it was.
- About 25 ways to name the drawing and the folder: `.`, `..`, `/./`, trailing slashes, an empty name, a file as the folder, a dangling link, `/dev/stdin`, and an output as the drawing. Also a closed standard output, a folder with a draft's name, a hard link to an old output, and a limit on file size, which left the old plot whole.
- No pens and no shapes, 1,000 pens, and near-parallel outlines from corner to corner of the page.
- Both examples at spacing 0.001, and a stipple at that spacing, which was refused in 1.3 s.
- A stipple of 50,000 dots over a background, a terrain of 40,000 outlined tiles, 150 rings, a tour of 100,000 points, a waveform, a star of 720 spikes, string art, and two shapes that share an edge of 100,000 corners. The slowest took 14 s.
- This review ran as root too. For root, an output with mode 444 is replaced and keeps its mode. Whether another user gets the exit 3 that NOTES.md promises is still untried.

## 2027-01-07, at 8609649

One bug, in speed and memory. No wrong ink, wrong count, lost file or panic was found.

### Bug: slanted shapes that lie side by side take minutes, though none overlaps another

This prints 600 stripes, each 0.5 by 600 mm, with 0.5 mm between them. With the argument `turned`, the whole picture and its hatch are turned by 53 degrees, which rounds no corner.

```python
import json, sys
c, s, d = (.6, .8, [3, 4]) if sys.argv[1] == "turned" else (1, 0, [1, 0])
def at(x, y): return [round(c * x - s * y, 3), round(s * x + c * y, 3)]
print(json.dumps({"pens": [{"name": "a"}], "shapes": [
    {"pen": "a", "spacing": 0.2, "direction": d,
     "points": [at(i, 0), at(i + .5, 0), at(i + .5, 600), at(i, 600)]} for i in range(600)]}))
```

**The right answer** is that both take a few seconds, since both have the same 1,800,000 strokes and 600 lifts, and nothing is hidden. It isn't one of the three slow kinds in README.md, which the owner has accepted: no shape has two strokes on a line, no shapes overlap, and there are only 600 of them.

**What the program did:**

| Drawing | `upright` | `turned` |
|-|-|-|
| As above | 2.4 s | **149 s** |
| Only the last stripe is filled, at spacing 0.01 (60,000 strokes) | 0.2 s, 23 MB | **11 s, 2.5 GB** |

README.md's warning about memory is for edges that a shape's lines cross, and no other stripe's edge touches this one. A sunburst is slow too: 720 wedges of radius 400 that don't overlap, at spacing 0.3 with `direction` [1, 1] and `cross` [1, -1], took 22 s.

### For the owner to decide

README.md or NOTES.md names each of these, and each could hurt.

- **Should a cross-hatched shape ink its own edge twice?** Take the square from (0, 0) to (4, 4), at spacing 1, with `direction` [1, 0] and `cross` [0, 1]. The first layer draws the stroke `0,0 4,0`, and the second draws the link `3,0 2,0` on top of it. An outline makes that three passes. The ticket on outlines says that inking an edge twice can tear the paper. `"join": false` removes the links, but the stroke still lies under the outline.
- **Should a parallel `cross` be reported?** With `direction` [1, 0] and `cross` [-2, 0], the run exits with 0 and says nothing, and the area that was meant to be darkest gets one layer. This is NOTES.md's first open question.
- **Should the message say that the layers share the limit on lines?** A 500.001 by 500 rectangle at spacing 0.001, hatched across and up, is refused as spanning "more than 1,000,000 hatch lines", though each layer has about half of that. This goes with NOTES.md's second open question.

### What was tried

- About 5,500 random drawings and both examples, against a separate checker in exact fractions. It compared both layers' strokes, links, needless lifts, outline runs, the SVGs, the preview and the counts. The drawings had crosses, unjoined and unfilled shapes, twins and retraced edges, on a grid of micrometers, on small grids full of ties and across the whole page. All agreed.
- About 60 odd JSON files: exponents, huge numbers, repeated fields, `null`, deep nesting, a byte order mark, a file cut short, two documents, and many wrong `cross` values. Numbers in quotes are accepted as lengths. `6.123e-17` is rightly refused as a coordinate, but as "out of range" and not for its decimals.
- Folders and drawings reached through links, hard links, slow pipes, names that aren't UTF-8, the drawing named like an output or a draft, leftovers, and a full standard output. A read-only output wasn't tested, since the review ran as root.
- 300 runs that were killed at random moments over an older plot, 28 of them partway through replacing it. No folder had two plots, or a preview without the rest.
- Exactly 1,000,000 lines and 5,000,000 strokes with `cross`, and one more of each. If an outline passes the limit, the message still suggests a wider spacing.
- A halftone, ridge lines, waves, rings, a spiral, a spirograph, a coast of 200,000 corners, 3,000 crossed sticks, 3,000 twins and a cross-hatched pile of 10,000 circles. The slowest took 31 s. README.md's sheet behind bars with no gaps still takes over 3 GB, which the owner has accepted.
