// The whole test in one table, for the kitchen's files.
import fields
import locale
import extra/data_table
import ../rules/book { Entry }
import ../rules/costing { Line, Step }
import ../rules/joint { Joint }
import ../rules/measures { cost_text, count_text, money_text, weight_text }
import ../rules/outcome { Outcome }
import ./recipe

data Row { stage: Text, wait: Text, weight: Text, lost: Text, left: Text, plates: Int, cost: Text }
Row is fields.Fields

pub view YieldSheet(entry: Entry, outcome: Outcome) {
  live columns = [
    data_table.column("stage", "Stage", sortable: false),
    data_table.column("wait", "Wait", sortable: false, cell_class: "sentence"),
    figures("weight", "Weight"),
    figures("lost", "Lost"),
    figures("left", "Yield"),
    figures("plates", "Plates"),
    figures("cost", "A portion"),
  ]
  live table = data_table.table(rows(entry.joint, outcome.lines), row => row.stage, @columns)

  <section class="loose-sheet">
    <header class="row">
      <h2>
        "Yield sheet, {locale.moment_date(entry.begun)}{if entry.joint.is_provisional() { " (provisional)" } else { "" }}"
      </h2>
      <button class="outlined end screen-only" on.click={Window.print()}>
        "Print the costing"
      </button>
    </header>
    if entry.joint.pace == :practice {
      <p class="caveat">
        "This is a practice joint. Its waits ran on a fast clock, so don’t price a menu from it."
      </p>
    }
    <data_table.Table table={@table} label="Yield sheet"/>
    if entry.joint.tray > 0 and entry.joint.weighings.any(it => it.is_in_tray) {
      <p class="tray-weight">
        "The weights are of the meat alone, without its tray of {weight_text(entry.joint.tray)}."
      </p>
    }
    if totals_text(entry.joint) is some(totals) { <p class="totals">{totals}</p> }
    if outcome.servable.portion_cost is some(cost) {
      <p class="aside">
        "The working: {money_text(costing.account(entry.joint).meat)} of meat ÷ "
        "{count_text(outcome.servable.plates, "whole plate")} is {money_text(cost)}, rounded up to the penny. "
        "That leaves {weight_text(outcome.servable.grams % entry.terms.portion)} over"
        if entry.joint.plates_served() == 0 { " for the cook." } else { "." }
      </p>
    }
  </section>
}

fn totals_text(joint: Joint) -> Text? {
  if joint.carvings.is_empty() { return none }
  left = try joint.weighing(:hold)
  "In all: {total_text(joint.served_grams(), "served", "nothing served")}, "
    + "{total_text(joint.waste_grams(), "of waste", "no waste")} and "
    + "{total_text(left.grams, "left", "nothing left")}."
}

fn total_text(grams: Int, what: Str, if_none: Str) -> Text {
  if grams == 0 { if_none } else { "{weight_text(grams)} {what}" }
}

fn figures(field: Str, label: Str) -> data_table.Column {
  data_table.column(field, label, sortable: false, numeric: true)
}

fn rows(joint: Joint, lines: [Line]) -> List<Row> {
  List.filled_by(lines.size, i => Row {
    stage: recipe.condition(lines[i].step),
    wait: wait_at(joint, lines[i].step) else "—",
    weight: weight_text(lines[i].grams),
    lost: if i == 0 { "—" } else { weight_text(lines[i].grams_lost) },
    left: "{costing.yield_percent(lines[..i + 1])}%",
    plates: lines[i].plates,
    cost: cost_text(lines[i].portion_cost),
  })
}

fn wait_at(joint: Joint, step: Step) -> Text? {
  recipe.wait_text(try joint.weighing(try step.stage()))
}
