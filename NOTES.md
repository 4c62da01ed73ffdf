# Notes

## Open questions about the spec
None.

## Rules that must always hold
1. No ink is drawn inside a shape that lies in front, or outside the shape that's being filled or outlined.
2. Two strokes are joined only when the whole link stays in the visible part of their shape. No link goes from one layer to the other.
3. Adjoining shapes with the same hatch settings have lines that meet exactly.
4. Every visible piece of every hatch line is drawn, once, with its shape's pen.
5. The number of pen lifts that I'm told is the number that the plotter will make.
6. The pen isn't lifted while it has a safe link to an undrawn stroke on the next line of the same layer, unless the shape has `"join": false`.
7. A refused run changes nothing and prints nothing on standard output. No run changes a file of mine that isn't one of its outputs.
8. A run never leaves files from two different plots in a folder, however it ends. Each file is whole, and `preview.svg` is there only if all the others are.
9. No shape in a plot spans more than 1,000,000 hatch lines, over both its layers, and no plot has more than 5,000,000 strokes. Each unbroken drawn piece of an edge is one of its shape's strokes. A drawing is refused for its size only if it passes one of those limits.
10. Every visible piece of an outline is drawn exactly once, and none is drawn inside a shape in front. A piece is visible where its shape lies on just one side of it, and shows on that side.
11. Outlines change no fill, and a shape hides the same things, filled or not.
12. An outline's run lists a crossing where the pen has to turn, though it isn't one of the shape's `points`. That happens where a shape crosses itself and the loop beyond is hidden.
13. Cross-hatching a shape changes neither its first layer, nor any other shape's fill, nor any outline.
14. A drawing without `cross` gives the same files and counts as it did before there was cross-hatching.
15. The reason that's given for refusing a drawing is true of it.
16. Skipping what's far from a shape or an edge changes no file and no count.
17. A drawing costs about the same at any angle. A detailed shape in front costs about what it does behind, and an outline's holes cost about the same wherever their bridges go. README.md lists the kinds that are slow.

## Other rules that a user would notice
- Ink is the line that the pen's center follows. It may touch or run along the outline of a shape in front, so a wide pen overlaps that shape by half its width.
- The rules above hold exactly in the text paths. The SVGs are rounded.
- A number that's outside README.md's ranges, or has more than three decimals, is refused and never rounded. A length may have an exponent, and its decimals are counted as if it were written out, so `5e-1` is accepted and `1e-4` has too many. A direction can't have an exponent.
- Hatch lines are counted from the origin, so one of them always passes through (0, 0). A shape that fits between two lines gets no ink from that layer, but still hides what's behind it.
- Parallel directions, such as [2, 1], [4, 2] and [-2, -1], are the same hatch setting, whether they're a `direction` or a `cross`. A parallel `cross` is accepted without a word, and isn't a second layer.
- The pen lifts between a shape's layers, even if the second starts where the first ended. A shape that gets no ink from one layer still gets the other.
- Each layer is joined as if it were alone, so its links may lie over the other's links or strokes, usually along an edge.
- A slanted hatch's spacing is adjusted by up to half a micrometer, so that its lines have exact coordinates.
- A hatch line that runs exactly along an edge belongs to the shape above it, or to the one on its left if it's vertical. So shapes that share the edge draw it once. A line at a shape's very extreme counts toward its limit if a line along an edge there would belong to it.
- An outline may cross or retrace itself. Inside is decided by the even-odd rule, so the middle of a five-pointed star is a hole that shows what's behind.
- A link is one straight line from the end of a stroke to the same end of a stroke on the next line, in the same shape. It may run along an edge or touch one, but never crosses an edge of its own shape or of one in front. So the pen lifts beside a round shape in front, at the retraced bridge to a hole, and at a shape with no area.
- Joining is greedy: the pen goes to the nearest undrawn stroke that it can safely reach, however far along the next line that is. The number of lifts isn't always the least possible, and travel with the pen up isn't shortened.
- The lift at the end of a pen's last stroke is counted.
- A piece of an edge that its shape traces three times is drawn on the first pass. A single point is never drawn and never breaks a piece, and repeated points don't matter. Outlines may cross or touch at points, and may lie over strokes and links.
- An outline's pieces are taken in the order and direction of its points. The pen stays down whenever a piece starts where the one before it ended, including from the last round to the first. A run lists its two ends and the corners between them, even where the outline goes straight on.
- A shape's outline runs come in the order in which they begin, so one that goes round through the first point comes last. An outline is never joined to a fill, or to another shape's outline.
- A refusal for size suggests a wider spacing if the shape is filled, even if its outline passed the limit, and otherwise blames its outline. It mentions two layers whenever a shape that has two spans too many lines.
- An unfilled shape spans no hatch lines. Hidden edges count toward no limit, though they take memory.
- A shape's field may be left out, but `null` is a mistake.
- An SVG's frame is the bounds of all the shapes, even those that draw nothing, with a 5 mm margin.
- A drawing with any mistake, including an unknown field or pen, writes nothing. The drawing's own file is never overwritten.
- Every listed pen gets its files, even if it draws nothing. A file that's replaced keeps its permissions. If an output's name is taken by a link, a folder or a read-only file, the run exits with 3 and changes nothing.
- A leftover is told by its name, so a link or a folder can be one. Mistakes in the drawing, including its size, are reported before leftovers.
