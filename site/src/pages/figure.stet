// The right-hand leaf, which shows what has become of the joint so far.
import ../kitchen
import ../parts/drawing { Drawing }
import ../rules/book { Entry }
import ../rules/costing { Line }
import ../rules/joint { Joint }
import ../rules/measures { cost_text, count_text, tie, weight_text }
import ./recipe
import ./tally { Money, Plates }

pub view Figure(entry: Entry) {
  live lines = costing.lines(entry.joint, entry.terms.portion)

  <figure>
    <JointSoFar joint={entry.joint} lines={@lines}/>
    <CostLadder
      lines={@lines}
      portion={entry.terms.portion}
      is_provisional={entry.joint.is_provisional()}
    />
    <figcaption class="jotting">{caption(@lines)}{carved_caption(entry.joint)}</figcaption>
  </figure>
  <Plates lines={@lines}/>
  <Money joint={entry.joint} lines={@lines}/>
}

// It's drawn as it stands, so it shrinks with each carving, though the costs don't move.
view JointSoFar(joint: Joint, lines: [Line]) {
  <Drawing
    scene={joint.stage()}
    share={share_of(lines, joint.most_left())}
    share_before={share_of(lines, grams_before(joint))}
    browning={browning(joint, kitchen.now)}
    label={drawing_label(joint)}
  />
}

fn share_of(lines: [Line], grams: Int?) -> F64 { F64(grams else return 1.0) / F64(lines[0].grams) }

// What was there just before the latest weighing.
fn grams_before(joint: Joint) -> Int? {
  earlier = try joint.weighings.get(joint.weighings.size - 2)
  if not joint.is_finished() { return earlier.grams }
  earlier.grams - joint.served_grams() - joint.waste_grams()
}

fn drawing_label(joint: Joint) -> Text {
  weight = weight_text(joint.most_left() else return "The joint, on the scale")
  if joint.carvings.is_empty() { return "The joint, at {weight}" }
  "What’s left of the joint, {weight}{if joint.is_finished() { "" } else { " at most" }}"
}

// The colour follows the timer, and says nothing about whether the meat is cooked.
fn browning(joint: Joint, now: Moment) -> F64 {
  match joint.stage() {
    some(:weigh) | some(:trim) => 0.0
    some(:roast) => 1.0 - (joint.timer?.share_left(now) else 1.0)
    else => 1.0
  }
}

// Each cost is struck out in its turn, and the ticket climbs on top of it.
view CostLadder(lines: [Line], portion: Int, is_provisional: Bool) {
  <ol class="ladder" aria-label="The cost of a portion at each stage">
    for line in lines[..max(lines.size - 1, 0)] {
      <li class="rung">
        <span>{recipe.condition(line.step)}</span>" "<s>{cost_text(line.portion_cost)}</s>
      </li>
    }
    <li class="ticket">
      <span>"A {portion}{tie}g portion"</span>
      <strong>{lines.last().map(line => cost_text(line.portion_cost)) else "£ ?"}</strong>
      <em>{lines.last().map(line => Text(recipe.condition(line.step))) else "Not yet weighed"}</em>
      if is_provisional { <b>"Provisional"</b> }
    </li>
  </ol>
}

fn caption(lines: [Line]) -> Text {
  line = lines.last() else return "On to the scale with it."
  weight = weight_text(line.grams)
  if line.step == :weigh {
    return "At {weight}, it looks like {count_text(line.plates, "plate")}."
  }

  taken = if line.grams_lost == 0 { "nothing" } else { weight_text(line.grams_lost) }
  "{recipe.culprit(line.step)} took {taken}. That leaves {weight}, or {costing.yield_percent(lines)}%."
}

// This says why the drawing is smaller than the weight in the caption.
fn carved_caption(joint: Joint) -> Text {
  (served, waste) = (joint.served_grams(), joint.waste_grams())
  if joint.is_finished() {
    if served == 0 { "" } else { " Of that, {weight_text(served)} was served." }
  } else {
    if served + waste == 0 { "" } else { " You’ve carved {weight_text(served + waste)} since." }
  }
}
