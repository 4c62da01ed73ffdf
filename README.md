# Plotter Hatch Filler

A pen plotter can only shade an area by drawing many lines across it. This command takes a drawing made of stacked polygons, and fills each one with parallel strokes. It leaves out whatever nearer shapes cover, and joins the strokes into zigzags so that the pen lifts less often. It can also cross-hatch shapes and draw their outlines. You get a file for each pen to send to the plotter, and a preview.

## A first plot

Run these commands in the project's folder. They build the program, and plot a red triangle in front of a black rectangle.

```sh
stet build
cat > tmp/first.json <<'END'
{
  "pens": [{"name": "red", "color": "#d62828", "width": 0.5}, {"name": "black"}],
  "shapes": [
    {"pen": "red", "spacing": 1, "direction": [2, 1], "points": [[10, 10], [40, 10], [25, 35]]},
    {"pen": "black", "spacing": 1.5, "direction": [1, 0], "points": [[0, 0], [50, 0], [50, 25], [0, 25]]}
  ]
}
END
tmp/main tmp/first.json tmp/first
```

The program prints how often each pen has to lift:

    red: 1 lift
    black: 2 lifts
    3 pen lifts in all

It writes these files into the folder tmp/first. Open the preview in a browser to see the plot.

| File | What it holds |
|-|-|
| `preview.svg` | It shows all the pens, in their colors. |
| `pen-NAME.svg` | This is one pen's path at its true size, for plotter software. Every pen's file has the same frame, so they line up. Points are rounded to a millionth of a millimeter. |
| `pen-NAME.txt` | This is the same path in exact fractions, as in `0,0 2,0 4/3,1`. The pen draws each line of the file without lifting. |

For whole pictures, try examples/harbor.json and examples/cottage.json in the same way, each with a folder of its own.

## Writing a drawing

A drawing lists its pens, and then its shapes from front to back. Lengths are in millimeters, x goes right and y goes up. A length may have up to three decimals and is never rounded for you, so have a script round numbers such as `6.123e-17`.

- A pen's `name` is made of a-z, 0-9, `-` and `_`, and has at most 200 characters. Its `color` and `width` only change how the SVG files look, and are black and 0.3 if you leave them out.
- A shape's `points` are its corners, at least three, in either order. Coordinates run from -10,000 to 10,000.
- `pen` names the pen that fills the shape.
- `direction` is two whole numbers from -1,000 to 1,000, so `[2, 1]` is two across and one up. Parallel directions, such as `[4, 2]` and `[-2, -1]`, give the same lines.
- `spacing` is the distance between lines, measured at right angles to them, from 0.001 to 1,000. A slanted hatch's is adjusted by up to half a micrometer, so that its lines have exact coordinates.
- `"join": false` leaves out the links that join one stroke to the next. The pen then lifts after each stroke.

A shape with none of `pen`, `spacing` and `direction` is unfilled. It still hides what's behind it, and it can't have `join` or `cross`. Giving only some of the three is a mistake.

### Cross-hatching

`cross` gives a shape a second layer of lines, with the same pen, `spacing` and `join`. It's written like `direction`, and needn't be at right angles to it. A `cross` that's parallel to `direction` is accepted, and adds nothing.

```json
{
  "pens": [{"name": "navy"}],
  "shapes": [
    {"pen": "navy", "spacing": 1, "direction": [1, 0], "cross": [0, 1],
     "points": [[0.5, 0.5], [3.5, 0.5], [3.5, 2.5], [0.5, 2.5]]}
  ]
}
```

The pen draws the first layer, lifts, and draws the second before it goes on to the next shape. So `pen-navy.txt` is:

    1/2,1 7/2,1 7/2,2 1/2,2
    3,1/2 3,5/2 2,5/2 2,1/2 1,1/2 1,5/2

### Outlines

`outline` names the pen that draws a shape's outline. The shape needn't be filled, or may be filled with another pen.

```json
{
  "pens": [{"name": "navy", "color": "#1d3557"}, {"name": "black"}],
  "shapes": [
    {"points": [[3, -1], [6, -1], [4, 2]]},
    {"pen": "navy", "spacing": 1, "direction": [1, 1], "join": false, "outline": "black",
     "points": [[0, 0], [10, 0], [10, 10], [0, 10]]}
  ]
}
```

The triangle is bare paper, and hides a part of the square's fill and of its bottom edge. So `pen-black.txt` is:

    16/3,0 10,0 10,10 0,10 0,0 10/3,0

A piece of an edge is drawn where the shape lies on just one side of it, and shows on that side. So the retraced bridge to a hole isn't drawn, nor is a shape with no area. Where two shapes would both draw a piece, only the one in front does, whatever their pens. Each pen draws all of its fills, and then its outlines from front to back.

### Where ink can double up

- A link may lie over other ink, and an outline may lie over a stroke or a link, so an edge can get several passes. Two filled shapes that adjoin can both link along their shared edge, which inks it twice or shows as a seam. Each layer of a cross-hatch is joined as if it were alone, so the same can happen there. Links also show as dashes along an outline. `"join": false` removes the links.
- Edges count as one only where they coincide exactly. If a corner is meant to be on a neighbor's slanted edge, but is rounded to just off it, that edge can be outlined twice. Giving both shapes that corner avoids it.

## The output folder

A folder holds one plot, and running again replaces it. If the folder has a `pen-NAME.svg` or `pen-NAME.txt` for a pen that the drawing doesn't list, the run is refused and names those leftovers. Remove them, or choose another folder. The drawing's own file is never a leftover, and other files are left alone.

However a run ends, even by a kill, the files are whole and all from one run. If any is missing then so is `preview.svg`, so a preview means a complete plot. The disk needs room for both the old plot and the new, and without it the old one stays. A kill may leave hidden files such as `.pen-red.svg.hatch-draft~`, which the next run removes. Don't start two runs at once in one folder.

The program exits with 1 for a mistake in the drawing. It exits with 2 for a wrong command line, a file that it can't read or a leftover, and with 3 if it couldn't write all of the output.

## Large drawings

A drawing that passes one of these limits is a mistake. The message names the first shape from the front at which that happens, and a wider spacing is the usual cure.

- One shape, hidden or not, may span at most 1,000,000 of its hatch lines, counting both layers if it's cross-hatched.
- The plot may have at most 5,000,000 strokes, over all pens and layers. Each unbroken drawn piece of an outline's edge counts as one. Links and hidden parts don't count.

Most large drawings take seconds, since a shape is only clipped against what's near it. For example, ten thousand overlapping circles take 2 to 10 seconds. Four kinds are slow, because their time grows with the square of their size. Each of these examples takes about a minute:

- One line has many strokes, as in a background that's cut into a million strokes by 500 stripes.
- Many overlapping shapes all show, as do 800 nested discs, each half a millimeter larger than the last, or the outlines of 10,000 discs in a row, each 0.03 mm further along.
- Many curved shapes all touch, as in a cross-hatched pinwheel of 720 twisted wedges.
- A shape in front has many holes in no order, whose bridges don't meet at one point, as with 10,000 dots behind a plate of 10,000 shuffled holes. Listing the holes row by row avoids it.

Five million strokes take from 0.8 GB of memory in plain bars to 1.8 GB if each needs a lift. Each shape takes about a kilobyte more, and each corner of a detailed one about 250 bytes. Memory also grows with the edges that a shape's lines cross, even hidden ones, which the limits don't count. An A4 sheet at spacing 0.001, half hidden by 100 bars with no gaps between them, is accepted and takes 3.3 GB.

## What's proved and what's tested

The proofs start from a drawing that has been read, and end at each pen's list of exact points. A shape *shows* where it's inside its own outline and inside none in front, whether those are filled or not. These things are proved for every drawing that's accepted, although the program skips the shapes and edges that it finds to be far away:

- **Strokes.** A pen's strokes go once over each part of a hatch line where one of its shapes shows, and over nothing else. A shape's first layer is all drawn before its second, and no stroke of one runs along a line of the other.
- **Links.** A link goes from one line to the next in the same layer, and all along it the shape shows on at least one side. So no fill's ink is inside a shape in front, or outside its own shape. A zigzag ends only when the program finds no safe link to an undrawn stroke on the next line, and with `"join": false` there are no links.
- **Outlines.** A shape's outline pen goes once over each part of its edges where it lies on just one side and shows on that side, unless the same is true there of an outlined shape in front. That outline has no other lines.
- **Hatch lines.** They have the direction that was asked for, and their spacing is within half a micrometer. Two shapes with parallel directions and the same spacing draw them as if they were one shape, with no gap or overlap where they adjoin. No shape spans more of them than the limit.
- **Numbers.** Converting a coordinate for the exact path loses nothing, and rounding one for an SVG moves it by at most half a millionth of a millimeter. Apart from counting things in memory, no arithmetic in this project's code overflows, and no index is out of range.

Those rules are about lines, and leave out some single points, such as corners and crossings. They don't say that the paper is inked only once (see "Where ink can double up"), that a run ends, or that it fits in memory. The limit on strokes is checked on every run.

Everything else is only tested, mostly by running random drawings through the whole command and comparing the files with a slow, separate model:

- The tests cover reading the JSON, which includes finding each shape's pens and layers, and writing the files and the number of lifts. They also check that lines meet digit for digit in both kinds of file.
- They check that every safe link is found, and so that any lifts are saved at all. They cover which ends a link joins, which stroke comes next, and that the pen doesn't lift partway through a zigzag.
- They cover how an outline is split into runs, the order and the points of those, and that it has no stray dots.
- They check that adding an outline or a `cross` leaves every other run as it was, and that `"join": false` keeps the order and direction of the strokes.
- They check that a drawing is only refused for a true reason, that the message names the right place, and the exit codes.
- They check that a folder never has two plots in it, with a simulated kill, power cut or failing disk during a run.
- They limit the time and memory that large drawings of many kinds may take.

## Changing the program

DESIGN.md says where things are in the code, and what its words mean. NOTES.md has the rules that must always hold, and the finer points that this page leaves out. To check a change, run `stet prove --thorough`, and then `stet test --thorough --scripts`.
