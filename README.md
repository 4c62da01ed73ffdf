# Plotter Hatch Filler

Shades stacked polygons for a pen plotter. It fills each one with parallel strokes, removes whatever nearer shapes cover, and joins the strokes into zigzags where the pen can safely stay down. It can also cross-hatch them, and draw the visible parts of their outlines. All the geometry is done in exact fractions.

## Running it

    stet build
    tmp/main examples/harbor.json tmp/harbor

That prints the number of pen lifts:

    red: 2 lifts
    gold: 3 lifts
    navy: 7 lifts
    green: 2 lifts
    sky: 9 lifts
    23 pen lifts in all

and writes these files into the folder:

| File | What it holds |
|-|-|
| `preview.svg` | All the pens, in their colors. |
| `pen-NAME.svg` | One pen's path at its true size, for plotter software. Every pen's file has the same frame, so they line up. Points are rounded to a millionth of a millimeter. |
| `pen-NAME.txt` | The same path with nothing rounded, as in `0,0 2,0 4/3,1`. The pen draws each line of the file without lifting. |

If the folder has a `pen-NAME.svg` or `pen-NAME.txt` for a pen that the drawing doesn't list, the run is refused and names those leftovers. Remove them, or choose another folder. The drawing's own file is never a leftover, and other files are left alone.

However a run ends, even by a kill, the pen files and the preview are whole and all from one run. If any is missing then so is `preview.svg`, so a preview means a complete plot. The new files are all written before an old one is removed, so the disk needs room for both, and without it the old plot stays complete. A kill may leave hidden files such as `.pen-red.svg.hatch-draft~`, which the next run removes. Don't start two runs at once in one folder.

It exits with 1 for a mistake in the drawing, with 2 for a wrong command line, a file that it can't read or a leftover, and with 3 if it couldn't write all of the output.

## A drawing

```json
{
  "pens": [{"name": "red", "color": "#d62828", "width": 0.5}, {"name": "black"}],
  "shapes": [
    {"pen": "red", "spacing": 1, "direction": [2, 1], "points": [[10, 10], [40, 10], [25, 35]]},
    {"pen": "black", "spacing": 1.5, "direction": [1, 0], "points": [[0, 0], [50, 0], [50, 25], [0, 25]]}
  ]
}
```

The first shape is in front. Lengths are in millimeters with up to three decimals, x goes right and y goes up. A length such as `6.123e-17` has too many, so have a script round its numbers.

- `points` are a polygon's corners, at least three, in either order. Coordinates run from -10,000 to 10,000.
- `direction` is whole numbers across and up, from -1,000 to 1,000, so `[2, 1]` is two across and one up.
- `spacing` is the distance between lines, measured at right angles to them, from 0.001 to 1,000.
- A pen's `name` is made of a-z, 0-9, `-` and `_`, and has at most 200 characters. Its `color` (black) and `width` (0.3) are optional, and only change how the SVG files look.

A link between two strokes may lie over other ink. Where two filled shapes adjoin, both can link along their shared edge, which inks it twice or shows as a seam. `"join": false` avoids that.

### Cross-hatching

```json
{
  "pens": [{"name": "navy"}],
  "shapes": [
    {"pen": "navy", "spacing": 1, "direction": [1, 0], "cross": [0, 1],
     "points": [[0.5, 0.5], [3.5, 0.5], [3.5, 2.5], [0.5, 2.5]]}
  ]
}
```

`cross` shades a shape with a second layer of lines, with the same pen, `spacing` and `join`. The pen draws the first layer, lifts, and draws the second before it goes on to the next shape, so `pen-navy.txt` is:

    1/2,1 7/2,1 7/2,2 1/2,2
    3,1/2 3,5/2 2,5/2 2,1/2 1,1/2 1,5/2

- `cross` is written like `direction` and has the same range. It needn't be at right angles to it.
- A `cross` that's parallel to `direction` adds nothing, since its lines are already drawn.
- Each layer is joined as if it were alone, so a link may go over the other layer's ink along an edge. `"join": false` avoids that.
- An unfilled shape can't have `cross`.

### Outlines and bare paper

```json
{
  "pens": [{"name": "navy", "color": "#1d3557"}, {"name": "black"}],
  "shapes": [
    {"points": [[3, -1], [6, -1], [4, 2]]},
    {"pen": "navy", "spacing": 1, "direction": [1, 1], "join": false, "outline": "black",
     "points": [[0, 0], [10, 0], [10, 10], [0, 10]]}
  ]
}
```

The triangle is bare paper, and hides a part of the square's fill and of its bottom edge. `pen-black.txt` is `16/3,0 10,0 10,10 0,10 0,0 10/3,0`. examples/cottage.json is a whole picture.

- `outline` is the pen that draws the shape's outline, which needn't be the fill's.
- A shape with none of `pen`, `spacing` and `direction` is unfilled, with or without an outline. It still hides what's behind it. Giving only some of the three is a mistake.
- `"join": false` leaves out a fill's links, which would show as dashes along an outline. The pen then lifts after each stroke. An unfilled shape can't have `join`.

A piece of an edge is drawn where the shape lies on just one side of it, and shows on that side. So the retraced bridge to a hole isn't drawn, nor is a shape with no area. No piece is inked twice: where two shapes would both draw it, only the one in front does, whatever their pens. Each pen draws all of its fills, and then its outlines from front to back.

Edges count as one only where they coincide exactly. If a corner is meant to be on a neighbor's slanted edge, but is rounded to just off it, that edge can be outlined twice. Giving both shapes that corner avoids it.

### Size

A drawing that's too large is a mistake too. The message names the first shape from the front at which one of these limits is passed, and a wider spacing is the usual cure:
- One shape, hidden or not, may span at most 1,000,000 of its hatch lines, counting both layers if it's cross-hatched.
- The plot may have at most 5,000,000 strokes, over all pens and layers. Each unbroken drawn piece of an outline's edge counts as one. Links and hidden parts don't count.

Ten thousand overlapping circles take 2 to 10 seconds, whether they're spread over a square meter or piled on an A4 sheet, and outlining them all adds a second or two. Cross-hatching them all takes about twice as long. A shape is only clipped against what's near it, so each of these takes a few seconds at most, at any angle:
- 600 long stripes or chevrons side by side, or a cross-hatched sunburst of 720 wedges.
- 40,000 dots behind a mat of 100,000 corners, or a mosaic of 250,000 squares.
- The outline of a plate with 10,000 holes, wherever their bridges go.

Time grows with the square of four things, and each of these examples takes about a minute:
- The strokes on one line: a background that's cut into a million strokes by 500 stripes.
- The overlapping shapes that all show: 800 nested discs, each half a millimeter larger than the last, or the outlines of 10,000 discs in a row, each 0.03 mm further along.
- The curved shapes that all touch: that sunburst, with its wedges twisted a quarter turn into a pinwheel.
- The holes of a shape in front, if they're listed in no order and their bridges don't meet at one point: 10,000 dots behind that plate, with its holes shuffled and bridged to its side. Listing them row by row avoids it.

Memory grows with the number of strokes, and five million in plain bars take 0.8 GB. Five million that each need a lift, as unjoined strokes or as pieces of an outline, take up to 1.8 GB. Besides that, each shape takes about a kilobyte, and each corner of a detailed one about 250 bytes. Memory also grows with the edges that a shape's lines cross, even hidden ones, which the limits don't count. An A4 sheet at spacing 0.001, half hidden by 100 bars with no gaps between them, is accepted and takes 3.3 GB.

## What's proved and what's tested

The proofs start from a drawing that has been read, and end at each pen's list of exact points. Reading the JSON, which includes finding each shape's pens and layers, and writing the files are only tested.

Proved for every drawing that's accepted:
- A pen's strokes go once over each part of a hatch line where one of its shapes shows, and over nothing else. A shape shows where it's inside its own outline and inside none in front.
- A cross-hatched shape's runs draw all of its first layer and then all of its second, and no stroke of one layer runs along a line of the other.
- A link goes from one line to the next in the same layer of the same shape, and all along it that shape shows on at least one side.
- So no fill's ink is inside a shape in front, or outside its own shape. It may be on an outline.
- With `"join": false`, each run is a single stroke.
- A shape's outline pen goes once over each part of its edges where it lies on just one side and shows on that side, unless the same is true there of an outlined shape in front. That shape's outline has no other lines.
- So over all the pens, each visible piece of an outline is outlined exactly once, and none is inside a shape in front.
- Those rules hold although the program skips the shapes and edges that it finds to be far away.
- What's hidden depends only on the shapes' points, and not on whether they're filled or outlined.
- In a joined fill, a zigzag ends only when the program finds no safe link to an undrawn stroke on the next line. That it finds every safe link, and so saves any lifts at all, is only tested.
- Parallel directions with the same spacing give the same lines, and two shapes with the same lines draw them as if they were one shape, with no gap or overlap where they adjoin.
- The lines have the direction that was asked for, and their spacing is within half a micrometer.
- Converting a coordinate for the exact path loses nothing, and rounding one for an SVG moves it by at most half a millionth of a millimeter.
- No shape spans more hatch lines than the limit, over both its layers.
- Apart from counting things in memory, no arithmetic in this project's code overflows, and no index is out of range. It isn't proved that a run ends, or that it fits in memory.

Those rules leave two gaps:
- "Once" doesn't mean that the paper is inked only once. A link may lie over other ink, and an outline over a stroke or a link, so an edge can get several passes.
- They're about lines, and leave out some single points, such as corners and crossings. That an outline has no stray dots is only tested.

That a plot has no more strokes than the limit is checked on every run, after each shape is filled and as it's outlined. The count that refuses a layer before it's filled is only tested.

src/visibility.stet and src/borders.stet define these words, without using the code that they judge. The main claim is on `pen_paths` in src/plot.stet, and src/rules.stet has what follows from it. The claim about where a zigzag ends is on `fill` in src/zigzags.stet. The longer proofs are in src/proofs/.

Only tested:
- That every safe link is found, that a link joins the same ends of its strokes, and that the pen doesn't lift partway through a stroke or a zigzag. On random stacks of polygons, the strokes and the safe links agree exactly with a slow, separate model, in which a link also crosses no edge. Examples cover which stroke the pen goes to next.
- The way from JSON to the files. Random drawings of up to ten shapes with up to twelve corners, mixed hatches, cross-hatching and shared pens go through the whole command, both on a tiny grid full of ties and across the whole page. The exact paths are read back and compared with the model, which also looks for a needless lift. The SVGs and the preview are compared with those paths.
- How an outline is split into runs, their order and direction, which points they list, and which of three passes draws a piece. Random drawings and mosaics go through the whole command and are compared with the model, as are long outlines that retrace themselves.
- That a fill's points are just the same with or without outlines, and that `"join": false` keeps the order and direction of its strokes.
- That cross-hatching a shape leaves every other run just as it was, point for point, and adds the runs that a plain fill in that direction would get.
- The number of lifts, which is compared with the runs in those files.
- That lines still meet in both kinds of file, digit for digit, when a triangle is cut into as many as 21 tiles.
- That a deep pile is quick. A shape that's hidden by a few of those in front is skipped, and it's proved that this loses no ink. The same goes for a hidden edge of an outline. A script also times ten thousand outlined circles, and one outline of 300,000 corners.
- That slanted or bent shapes side by side, a detailed shape in front and many holes are quick. Such drawings, at random angles and in random order, have limits on their work and memory, and a script times some against their quick twins. That skipping far edges changes no link is tested on random outlines.
- That the reason for refusing a number is true of it, on numbers of every size and spelling.
- That a drawing is refused for its size only if it passes a limit, and that the message names the right shape and limit, in words that fit the shape. Random drawings are tried with limits on either side of the model's counts, and a script tries the real limits.
- That a folder never has two plots in it. A simulation tries a kill, a power cut and a failing disk at the file operations of a second run. Other tests draw the room on the disk, and the pens of several runs in a row.
- By examples: refusing a mistaken drawing, the SVG's frame and styles, which files are replaced or left alone, and the exit codes.
