# How the code is laid out

main.stet reads the drawing (drawing.stet), plots it (plot.stet), turns each pen's path into text (exact_text.stet and svg.stet) and saves the files (plot_folder.stet). Start at `pen_paths` in plot.stet, which is the main loop and has the main claims.

## What the answer needs, and what's for speed

| Job | The answer needs | Only for speed |
|-|-|-|
| Filling a shape, from fills.stet | strips.stet cuts it into strips, line_sweep.stet finds each line's strokes, links.stet says which links are safe, and zigzags.stet joins the strokes. unjoining.stet takes the links out again. | piles.stet skips a shape that's buried, and atlas.stet makes its scene. |
| Outlining a shape, from outlines.stet | outline_edges.stet gathers what meets each edge, edge_sweep.stet finds the parts that are drawn, and traces.stet joins them. | tracks.stet finds an edge's passes, and atlas.stet the shapes that are near it. |
| Refusing a large drawing | size_limits.stet has the limits. tally.stet counts a layer's strokes before they take up memory. | |

The atlas is the one place that finds which shapes are near. It's built from hulls.stet, wrapping.stet, clusters.stet, stretches.stet, clearance.stet and tours.stet.

## Words

These are the things that a pen draws.

| Word | Meaning |
|-|-|
| run | All that a pen draws between going down and lifting. It's either a zigzag or a trace. |
| stroke | An unbroken visible part of one hatch line. The limit on strokes counts pieces too. |
| link | The move, with the pen down, from one stroke to one on the next line. |
| zigzag | A fill's run: strokes with links between them. A `FillRun` is its points. |
| piece | An unbroken drawn part of one edge. A *span* is the same thing as shares of the way along the edge. |
| trace | An outline's run: pieces that follow on from one another. |

These help to find them, and are never drawn.

| Word | Meaning |
|-|-|
| front | A shape that's in front of the one being drawn. |
| scene | A small drawing that has one shape, and just what's near it of its fronts. |
| strip | The band between one hatch line and the next, with the edges that enter it. |
| hull | A convex outline with few corners around some points. |
| tour | A polygon with the same edges as a shape, reordered so that those that follow one another are close. |
| stretch | Consecutive edges of a tour, with their hull. It's split in halves, which are stretches too. |
| leg | One step round a polygon: an edge, or a straight shortcut past a stretch that's far away. |
| track | All of one polygon's edges that lie on the same line, in whatever order they come. |
| pass | An edge that runs along a given edge of the same shape, including that edge itself. |

Both hatch lines and edges are swept, so these come in pairs, such as `LinePlace` and `EdgePlace`.

| Word | Meaning |
|-|-|
| place | An exact point on the line or the edge. |
| position | A whole number that puts places in order. |
| crossing | A place where something changes, such as where a shape begins. |
| view | Which shapes the sweep is in, between two crossings. |

## Claims and tests

visibility.stet and borders.stet define what shows and what's outlined, for the claims. There a *spot* is any exact point, and a *ray* is a spot with a direction to look in. rules.stet has what follows from the main claims, and src/proofs/ has the longer proofs. Those definitions, and the slow model in model.tests, look like copies of the code. They have to stay apart from it, or one slip would change both.

A module's tests are beside it. src/command/ has the tests of the whole command, by subject, and their helpers are in main.tests. speed.tests limits time and memory, and the scripts in test/ run the built program. The tests get small polygons from scenes.tests, whole drawings and their JSON from sketches.tests, and large drawings from crowds.tests.
