// The right-hand leaf, which shows what has become of the joint so far.
import ../kitchen
import ../parts/drawing { Drawing }
import ../rules/book { Entry }
import ../rules/costing { Line }
import ../rules/joint { Joint }
import ../rules/measures { count_text, money_text, tie, weight_text }
import ./recipe
import ./tally { Money, Plates }

pub view Figure(entry: Entry) {
  live lines = costing.lines(entry.joint, entry.terms.portion)

  <figure>
    <JointSoFar joint={entry.joint} lines={@lines}/>
    <CostLadder
      lines={@lines}
      portion={entry.terms.portion}
      is_provisional={entry.joint.is_provisional()}
    />
    <figcaption class="jotting">{caption(@lines)}</figcaption>
  </figure>
  <Plates lines={@lines}/>
  <Money joint={entry.joint} lines={@lines}/>
}

view JointSoFar(joint: Joint, lines: [Line]) {
  <Drawing
    scene={joint.stage()}
    share={share_at(lines, lines.size - 1)}
    share_before={share_at(lines, lines.size - 2)}
    browning={browning(joint, kitchen.now)}
    label={
      lines.last().map(line => "The joint, at {weight_text(line.grams)}")
        else "The joint, on the scale"
    }
  />
}

fn share_at(lines: [Line], position: Int) -> F64 {
  line = lines.get(position) else return 1.0
  F64(line.grams) / F64(lines[0].grams)
}

// The colour follows the timer, and says nothing about whether the meat is cooked.
fn browning(joint: Joint, now: Moment) -> F64 {
  match joint.stage() {
    some(:weigh) | some(:trim) => 0.0
    some(:roast) => 1.0 - (joint.timer?.share_left(now) else 1.0)
    else => 1.0
  }
}

// Each cost is struck out in its turn, and the ticket climbs on top of it.
view CostLadder(lines: [Line], portion: Int, is_provisional: Bool) {
  <ol class="ladder" aria-label="The cost of a portion at each stage">
    for line in lines[..max(lines.size - 1, 0)] {
      <li class="rung">
        <span>{recipe.condition(line.step)}</span>" "<s>{cost_text(line.portion_cost)}</s>
      </li>
    }
    <li class="ticket">
      <span>"A {portion}{tie}g portion"</span>
      <strong>{lines.last().map(line => cost_text(line.portion_cost)) else "£ ?"}</strong>
      <em>{lines.last().map(line => Text(recipe.condition(line.step))) else "Not yet weighed"}</em>
      if is_provisional { <b>"Provisional"</b> }
    </li>
  </ol>
}

pub fn cost_text(pence: Int?) -> Text { pence.map(money_text) else "—" }

fn caption(lines: [Line]) -> Text {
  line = lines.last() else return "On to the scale with it."
  weight = weight_text(line.grams)
  if line.step == :weigh {
    return "At {weight}, it looks like {count_text(line.plates, "plate")}."
  }

  taken = if line.grams_lost == 0 { "nothing" } else { weight_text(line.grams_lost) }
  "{recipe.culprit(line.step)} took {taken}. That leaves {weight}, or {costing.yield_percent(lines)}%."
}
