# Notes

## Open questions about the spec
- **Does ink have a width?** I took ink to be the line that the pen's center follows. It may touch or run along the outline of a shape in front, so a wide pen overlaps that shape by half its width. Holding the pen back would stop adjoining lines from meeting.
- **How exact can a file be?** A line may end at 10/3 mm, which no decimal can hold. So each pen's path is written twice: in exact fractions, where the rules below hold exactly, and as an SVG for plotter software, rounded to a millionth of a millimeter.
- **How large is a drawing?** The spec gives no units or ranges, and exact arithmetic in 128 bits needs some. I chose millimeters with three decimals, coordinates within 10 m of the origin, spacings up to 1 m and directions up to 1,000 each way. Anything else is refused, and never rounded.

## Rules that must always hold
1. No ink is drawn inside a shape that lies in front, or outside the shape that's being filled.
2. Two strokes are joined only when the whole link stays in the visible part of their shape.
3. Adjoining shapes with the same hatch settings have lines that meet exactly.
4. Every visible piece of every hatch line is drawn, once, with its shape's pen.
5. The number of pen lifts that I'm told is the number that the plotter will make.
