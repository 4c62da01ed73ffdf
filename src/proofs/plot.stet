// Why a pen's path still draws its shapes in turn, with one more added.
part of plot

proof fn one_more_shape(
  earlier: [FillRun],
  runs: [FillRun],
  drawing: Drawing,
  shape: Int,
  pen: Int,
) {
  require fills_shape(runs, drawing, shape), drawing.shapes[shape].fill?.pen == pen
  require fills_shapes(earlier, drawing, pen, shape)
  claim fills_shapes(earlier + runs, drawing, pen, shape + 1)

  prove (earlier + runs)[..earlier.size] == earlier and (earlier + runs)[earlier.size..] == runs
}

proof fn one_more_outline(
  earlier: [Trace],
  traces: [Trace],
  drawing: Drawing,
  shape: Int,
  pen: Int,
) {
  require outlines_shape(traces, drawing, shape), drawing.shapes[shape].outline == pen
  require outlines_shapes(earlier, drawing, pen, shape)
  claim outlines_shapes(earlier + traces, drawing, pen, shape + 1)

  prove (earlier + traces)[..earlier.size] == earlier
    and (earlier + traces)[earlier.size..] == traces
}
