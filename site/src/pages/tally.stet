// Where the plates and the money have gone.
import ../rules/costing { Line, account }
import ../rules/joint { Joint }
import ../rules/measures { money_text, tie, weight_text }
import ./recipe

// More plates than this are drawn small, so that they all fit.
const most_large_plates = 60

// More than this are printed smaller still, so that the costing keeps to one page.
const most_small_plates = 200

pub view Plates(lines: [Line]) {
  live drawn = lines.first()?.plates else 0

  <section
    class="plates"
    class.crowded={@drawn > most_large_plates}
    class.teeming={@drawn > most_small_plates}
  >
    <h3>"The plates"</h3>
    if lines.last() is some(last) {
      <PlateRow label="To serve" count={last.plates} class="served"/>
      for line in lines[1..] {
        <PlateRow
          label="{recipe.culprit(line.step)} took"
          count={line.plates_lost}
          class="lost to-{line.step.name}"
        />
      }
    } else {
      <p class="aside">"They’ll be laid out here once the joint is weighed."</p>
    }
  </section>
}

view PlateRow(label: Str, count: Int, ...div) {
  <div ...>
    <p>"{label} "<strong>{count}</strong></p>
    <div class="rack" aria-hidden="true">
      for plate in 0..count { <span class="plate" style.--place={min(plate, 30)}></span> }
    </div>
  </div>
}

pub view Money(joint: Joint, lines: [Line]) {
  live split = account(joint)
  live meat = lines.last().map(it => "{weight_text(it.grams)} of meat") else "The meat"

  <section class="money">
    <h3>"The money"</h3>
    <div class="bar" aria-hidden="true">
      <span class="meat" style.flex-grow={@split.meat}></span>
      <span class="stock" style.flex-grow={@split.stockpot}></span>
    </div>
    <dl>
      <div class="meat"><dt>{@meat}</dt><dd>{money_text(@split.meat)}</dd></div>
      <div class="stock"><dt>{stockpot_text(joint)}</dt><dd>{money_text(@split.stockpot)}</dd></div>
      <div class="total"><dt>"Paid to the butcher"</dt><dd>{money_text(joint.paid)}</dd></div>
    </dl>
  </section>
}

fn stockpot_text(joint: Joint) -> Text {
  kept = joint.stockpot
  if kept.grams == 0 { return "Nothing for the stockpot" }
  "{weight_text(kept.grams)} for the stockpot, at {money_text(kept.pence_per_kilo)}{tie}a{tie}kilo"
}
