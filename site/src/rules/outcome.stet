// The finished costing, as the last page, the yield sheet and the list of joints all give it.
import ./costing { Line, Step }
import ./joint { Joint }
import ./pricing { Terms }

// `servable` is the last line, which is `held` unless something was wasted. There's no menu price
// if that line has no whole plate.
pub data Outcome {
  lines: List<Line>,
  delivered: Line,
  rested: Line,
  held: Line,
  servable: Line,
  menu_price: Int?,
}

// This is none until the last weighing.
pub fn Outcome.of(joint: Joint, terms: Terms) -> Outcome? {
  claim (result is not none) == joint.is_finished()
  claim if result is some(it) {
    it.lines == costing.lines(joint, terms.portion)
      and (it.delivered, it.rested, it.held) == (it.lines[0], it.lines[3], it.lines[4])
      and it.lines.last() == it.servable
      and it.menu_price == it.servable.portion_cost.map(cost => terms.menu_price(cost))
  }

  if not joint.is_finished() { return none }

  lines = costing.lines(joint, terms.portion)
  servable = lines[lines.size - 1]
  Outcome {
    delivered: lines[Int(Step.weigh)],
    rested: lines[Int(Step.rest)],
    held: lines[Int(Step.hold)],
    servable,
    menu_price: servable.portion_cost.map(cost => terms.menu_price(cost)),
    lines,
  }
}
