# Notes

## Open questions about the spec
None.

## Rules that must always hold
Ink is the line that the pen's center follows in the exact paths.

1. No ink, of a fill or of an outline, is drawn inside a shape that lies in front or outside its own shape. Every visible piece of a hatch line or of an outline is drawn exactly once, with its shape's pen for it. A piece of an outline is visible where its shape lies on just one side of it, and shows on that side.
2. Two strokes are joined only when they're in the same layer and the whole link stays in the visible part of their shape. The pen isn't lifted while it has such a safe link to an undrawn stroke on the next line, unless the shape has `"join": false`.
3. Adjoining shapes with the same hatch settings have lines that meet exactly.
4. A shape hides the same things, filled or not. Outlining it changes no fill, and cross-hatching it changes nothing but to add its second layer.
5. An outline's run lists its two ends, the corners between them even where it goes straight on, and any crossing where the pen has to turn. That happens where a shape crosses itself and the loop beyond is hidden.
6. The number of pen lifts that's printed is the number that the plotter will make.
7. A refused run changes nothing and prints nothing on standard output, and the reason that it gives is true. No run changes the drawing's own file, or any other that isn't one of its outputs.
8. A run never leaves files from two different plots in a folder, however it ends. Each file is whole, and `preview.svg` is there only if all the others are.
9. No shape in a plot spans more than 1,000,000 hatch lines, over both its layers, and no plot has more than 5,000,000 strokes. Each unbroken drawn piece of an edge is one of its shape's strokes. A drawing is refused for its size only if it passes one of those limits.
10. Skipping what's far from a shape or an edge changes no file and no count.
11. A drawing costs about the same at any angle. A detailed shape in front costs about what it does behind, and an outline's holes cost about the same wherever their bridges go. README.md lists the kinds that are slow.

## Other rules that a user would notice

### Reading a drawing
- A length may have an exponent, and its decimals are counted as if it were written out, so `5e-1` is accepted and `1e-4` has too many. A direction can't have an exponent.
- An unknown field or pen is a mistake, as is a field that's `null` or is given twice.

### Fills
- Ink may touch or run along the outline of a shape in front, so a wide pen overlaps that shape by half its width.
- Hatch lines are counted from the origin, so one of them always passes through (0, 0). A shape that fits between two lines gets no ink from that layer. It still gets its other layer, and still hides what's behind it.
- A hatch line that runs exactly along an edge belongs to the shape above it, or to the one on its left if it's vertical. So shapes that share the edge draw it once.
- A shape may cross or retrace itself. Inside is decided by the even-odd rule, so the middle of a five-pointed star is a hole that shows what's behind.
- A link is one straight line from the end of a stroke to the same end of a stroke on the next line. It may run along an edge or touch one, but never crosses an edge of its own shape or of one in front. So the pen lifts beside a round shape in front, at the retraced bridge to a hole, and at a shape with no area.
- Joining is greedy: the pen goes to the nearest undrawn stroke that it can safely reach, however far along the next line that is. The number of lifts isn't always the least possible, and travel with the pen up isn't shortened.
- The pen lifts between a shape's layers, even if the second starts where the first ended.

### Outlines
- A piece of an edge that its shape traces three times is drawn on the first pass. A single point is never drawn and never breaks a piece, and repeated points don't matter. Outlines may cross or touch at points.
- An outline's pieces are taken in the order and direction of its points. The pen stays down whenever a piece starts where the one before it ended, including from the last round to the first.
- A shape's outline runs come in the order in which they begin, so one that goes round through the first point comes last. An outline is never joined to a fill, or to another shape's outline.

### Size
- A line at a shape's very extreme counts toward its limit if a line along an edge there would belong to it. An unfilled shape spans no hatch lines.
- A refusal for size suggests a wider spacing if the shape is filled, even if its outline passed the limit, and otherwise blames its outline. It mentions two layers whenever a shape that has two spans too many lines.

### Output
- The lift at the end of a pen's last stroke is counted.
- An SVG's frame is the bounds of all the shapes, even those that draw nothing, with a 5 mm margin.
- Every listed pen gets its files, even if it draws nothing. A file that's replaced keeps its permissions. If an output's name is taken by a link, a folder or a read-only file, the run exits with 3 and changes nothing.
- A leftover is told by its name, so a link or a folder can be one. Mistakes in the drawing, including its size, are reported before leftovers.
