# Plotter Hatch Filler

Shades stacked polygons for a pen plotter. It fills each one with parallel strokes, removes whatever nearer shapes cover, and joins the strokes into zigzags where the pen can safely stay down. All the geometry is done in exact fractions.

## Running it

    stet build
    tmp/main examples/harbor.json tmp/harbor

That prints the number of pen lifts:

    red: 2 lifts
    gold: 3 lifts
    navy: 7 lifts
    green: 2 lifts
    sky: 9 lifts
    23 pen lifts in all

and writes these files into the folder:

| File | What it holds |
|-|-|
| `preview.svg` | All the pens, in their colors. |
| `pen-NAME.svg` | One pen's path at its true size, for plotter software. Every pen's file has the same frame, so they line up. Points are rounded to a millionth of a millimeter. |
| `pen-NAME.txt` | The same path with nothing rounded, as in `0,0 2,0 4/3,1`. The pen draws each line of the file without lifting. |

It exits with 1 for a mistake in the drawing, with 2 for a wrong command line or a file that it can't read, and with 3 if it couldn't write all of the output.

## A drawing

```json
{
  "pens": [{"name": "red", "color": "#d62828", "width": 0.5}, {"name": "black"}],
  "shapes": [
    {"pen": "red", "spacing": 1, "direction": [2, 1], "points": [[10, 10], [40, 10], [25, 35]]},
    {"pen": "black", "spacing": 1.5, "direction": [1, 0], "points": [[0, 0], [50, 0], [50, 25], [0, 25]]}
  ]
}
```

The first shape is in front. Lengths are in millimeters with up to three decimals, x goes right and y goes up.

- `points` are a polygon's corners, at least three, in either order. Coordinates run from -10,000 to 10,000.
- `direction` is whole numbers across and up, from -1,000 to 1,000, so `[2, 1]` is two across and one up.
- `spacing` is the distance between lines, measured at right angles to them, from 0.001 to 1,000.
- A pen's `name` is made of a-z, 0-9, `-` and `_`. Its `color` (black) and `width` (0.3) are optional, and only change how the SVG files look.

Ten thousand overlapping circles on a square meter take about 4 seconds. Time grows with the square of the number of strokes on one line: a background that's cut into a million strokes by 500 stripes takes about 30 seconds.

## What's proved and what's tested

Proved for every input:
- The point where a hatch line crosses an edge is exactly on both, and such points are put in their true order however close they are.
- Given a line's crossings, its strokes cover just the stretches between them that are inside the shape and inside no shape in front, and no stretch is covered twice. Gathering those crossings from the polygons is only tested.
- A coordinate in the exact path keeps its value, and one in an SVG is within half a millionth of a millimeter. Turning those numbers into text is only tested.

Checked on every run:
- Each link is checked to stay in the visible part of its shape, and it's proved that a zigzag has no link that didn't pass. The check itself is only tested.

Only tested:
- On random stacks of polygons, both on a tiny grid full of ties and across the whole page, the strokes and the link check agree exactly with a slow, separate model. All ink is where its own shape shows, every stroke is drawn once, and lines meet on shared edges.
- By examples: the spacing, reading a drawing, the files' contents and the number of lifts.
