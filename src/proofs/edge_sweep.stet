// Why the view between two crossings decides what's drawn there.
part of edge_sweep

spec fn times_listed(crossings: [EdgeCrossing], change: Change) -> Int {
  crossings.count(crossing => crossing.change == change)
}

spec fn EdgeView.has_crossed(self, passed: [EdgeCrossing]) -> Bool {
  (every shape: Size {
    @left.has(shape) == (times_listed(passed, :border(:left, shape)) % 2 == 1)
      and @right.has(shape) == (times_listed(passed, :border(:right, shape)) % 2 == 1)
  })
    and @earlier_passes
      == times_listed(passed, :earlier_pass_begins) - times_listed(passed, :earlier_pass_ends)
}

spec fn is_border(inner: Set<Size>, outer: Set<Size>, shape: Size, is_outlined: [Bool]) -> Bool {
  (every other: Size { inner.has(other) == (other == shape) })
    and not outer.has(shape)
    and every front: Size {
      if is_outlined.get(front) == true and outer.has(front) {
        any nearer in 0..front { outer.has(nearer) }
      }
    }
}

spec fn EdgeView.draws(self, shape: Size, is_outlined: [Bool]) -> Bool {
  opaque

  @earlier_passes == 0
    and (is_border(@left, @right, shape, is_outlined)
      or is_border(@right, @left, shape, is_outlined))
}

proof fn passed_crossings_decide(
  crossings: [EdgeCrossing],
  sorted: [EdgeCrossing],
  passed: Size,
  position: i128,
) {
  require is_permutation(sorted, crossings), passed <= sorted.size
  require every index, crossing in sorted { (crossing.at.position <= position) == (index < passed) }
  claim every change: Change {
    times_passed(crossings, change, position) == times_listed(sorted[..passed], change)
  }

  prove every change: Change {
    times_passed(sorted, change, position) == times_listed(sorted[..passed], change)
  }
}

proof fn view_decides(
  view: EdgeView,
  passed: [EdgeCrossing],
  crossings: [EdgeCrossing],
  shape: Size,
  is_outlined: [Bool],
  position: i128,
) {
  require view.has_crossed(passed)
  require every change: Change {
    times_passed(crossings, change, position) == times_listed(passed, change)
  }

  claim is_drawn_at(crossings, shape, is_outlined, position) == view.draws(shape, is_outlined)

  prove every other: Size {
    is_inside(crossings, :left, other, position) == view.left.has(other)
  }

  prove every other: Size {
    is_inside(crossings, :right, other, position) == view.right.has(other)
  }

  prove earlier_passes_at(crossings, position) == view.earlier_passes
}
