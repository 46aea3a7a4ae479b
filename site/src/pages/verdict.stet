// The last page, which says what the cupboard cost and what the menu should charge.
import ../rules/book { Entry }
import ../rules/costing { Line, Service }
import ../rules/joint { Joint, Stage }
import ../rules/measures { count_text, duration_text, money_text, percent_text, weight_text }
import ../rules/outcome { Outcome }
import ../rules/pricing { Terms }
import ./terms { TermsFields }

pub view CostingPage(entry: Entry, outcome: Outcome) {
  Outcome { delivered, held, servable, menu_price, .. } = outcome

  <header>
    <p class="kicker">"At the end of service"</p>
    <h2 class="chapter">"The costing"</h2>
    if entry.joint.is_provisional() { <p class="stamp">"Provisional"</p> }
  </header>
  if entry.joint.is_provisional() {
    <p class="caveat">"{short_waits(entry.joint)} A full wait may cost you more."</p>
  }
  <div class="finding">
    <p class="headline">
      "The warming cupboard alone cost you "
      <strong>{plates_text(held.plates_lost)}</strong>
      "."
    </p>
    <p>{cupboard_detail(entry.joint, outcome)}</p>
    if servable.step == :carve { <p>{carving_detail(servable)}</p> }
  </div>
  if menu_price is some(price)
      and servable.portion_cost is some(cost)
      and delivered.portion_cost is some(raw_cost) {
    <Chalkboard
      terms={entry.terms}
      cost={cost}
      price={price}
      is_provisional={entry.joint.is_provisional()}
    />
    <p class="jotting">{comparison(entry.terms, raw_cost, cost)}</p>
  } else {
    <p class="caveat">"There isn’t one whole portion left to price. Try a smaller one."</p>
  }
  if costing.service(entry.joint) is some(served) { <p class="service">{service_text(served)}</p> }
  <TermsFields id={entry.id} terms={entry.terms}/>
}

view Chalkboard(terms: Terms, cost: Int, price: Int, is_provisional: Bool) {
  <div class="chalkboard" role="status">
    <p class="dish">
      <span>
        if is_provisional { "Provisional price" } else { "Menu price" }
      </span>
      <strong>{money_text(price)}</strong>
    </p>
    <p class="small-print">
      "The least that makes {terms.margin}% on a plate costing {money_text(cost + terms.sides)}, "
      "after {terms.vat}% VAT."
    </p>
  </div>
}

fn short_waits(joint: Joint) -> Text {
  var sentences = List<Text>()
  for stage in Stage.all {
    weighed = joint.weighing(stage) else continue
    if weighed.was_cut_short() and weighed.timer is some(wait) {
      sentences.push(
        "The {stage.name} was cut short by {duration_text(wait.shortfall(weighed.at))}."
      )
    }
  }

  sentences.join(" ")
}

fn cupboard_detail(joint: Joint, outcome: Outcome) -> Text {
  Outcome { rested, held, menu_price, .. } = outcome
  if held.grams_lost == 0 {
    if joint.carvings.is_empty() { return "The joint came out as heavy as it went in." }
    return "It took nothing: every gram was carved or left."
  }

  taken = "It took {weight_text(held.grams_lost)}"
  if held.plates_lost == 0 { return "{taken}, all from the end that was left over." }

  (some(before), some(after)) = (rested.portion_cost, held.portion_cost) else return "{taken}."
  dearer = "{taken}, and put {money_text(after - before)} on every portion."
  price = menu_price else return dearer
  "{dearer} At the price below, that’s {money_text(price * held.plates_lost)} of lunches never sold."
}

fn carving_detail(carved: Line) -> Text {
  "Carving took {weight_text(carved.grams_lost)} and {plates_text(carved.plates_lost)}."
}

fn plates_text(plates: Int) -> Text {
  if plates == 0 { "no whole plate" } else { count_text(plates, "plate") }
}

fn service_text(served: Service) -> Text {
  "{count_text(served.plates, "plate")} went out, averaging {weight_text(served.average)}. "
    + "At that size, a portion costs {money_text(served.portion_cost)}."
}

// What her own price makes or, until she gives one, what trusting the raw weight would have made.
fn comparison(terms: Terms, raw_cost: Int, true_cost: Int) -> Text {
  if terms.charged is some(charged) {
    made = terms.margin_at(charged, true_cost)
    judged = if made >= terms.margin * 10 { "meets" } else { "misses" }
    return "Your {money_text(charged)} makes {percent_text(made)}, which {judged} the target."
  }

  price = terms.menu_price(raw_cost)
  "Going by the raw weight, you’d have charged {money_text(price)} and made {percent_text(terms.margin_at(price, true_cost))}."
}
