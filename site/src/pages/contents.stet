// Every joint in the book, so that one cut or one butcher can be set against another.
import fields
import locale
import extra/data_table
import widgets/dialog
import ../kitchen
import ../rules/book { Entry }
import ../rules/costing
import ../rules/measures { cost_text, count_text, tie }
import ../rules/outcome { Outcome }
import ../rules/timer { Pace }
import ./recipe

// The figures are none until the test is over.
data Summary {
  id: Int,
  name: Text,
  pace: Pace,
  begun: Moment,
  state: Text,
  portion: Int,
  yield_percent: Int? = none,
  cupboard_plates: Int? = none,
  portion_cost: Int? = none,
  menu_price: Int? = none,
}

Summary is fields.Fields

fn summarise(entry: Entry) -> Summary {
  // Whatever a joint is named, it's listed as practice just if it is, and then never as final.
  claim result.state.starts_with("Practice") == (entry.joint.pace == :practice)
  claim (result.state == "Final")
    == (entry.joint.pace == :real
      and entry.joint.is_finished()
      and not entry.joint.is_provisional())

  joint = entry.joint
  unfinished = Summary {
    id: entry.id,
    name: entry.name,
    pace: joint.pace,
    begun: entry.begun,
    state: state_text(joint.pace, joint.is_finished(), joint.is_provisional()),
    portion: entry.terms.portion,
  }

  outcome = Outcome.of(joint, entry.terms) else return unfinished
  Summary {
    ..unfinished,
    yield_percent: costing.yield_percent(outcome.lines),
    cupboard_plates: outcome.held.plates_lost,
    portion_cost: outcome.servable.portion_cost,
    menu_price: outcome.menu_price,
  }
}

table state_text(pace: Pace, is_finished: Bool, is_provisional: Bool) -> Str {
  :real     | false | _     => "Under way"
  :real     | true  | true  => "Provisional"
  :real     | true  | false => "Final"
  :practice | false | _     => "Practice, under way"
  :practice | true  | true  => "Practice, provisional"
  :practice | true  | false => "Practice"
}

fn Summary.text(self, field: Str) -> Text {
  match field {
    "begun" => locale.moment_date(@begun)
    "yield_percent" => @yield_percent.map(it => "{it}%") else "—"
    "cupboard_plates" => @cupboard_plates.map(it => count_text(it, "plate")) else "—"
    "portion_cost" => @portion_cost.map(it => "{cost_text(it)} for {@portion}{tie}g") else "—"
    "menu_price" => cost_text(@menu_price)
    else => @state
  }
}

pub view Contents() {
  live columns = [
    data_table.column("name", "Joint", cell_class: "wrap"),
    data_table.column("begun", "Begun"),
    data_table.column("state", "Costing", cell_class: "sentence"),
    data_table.column("yield_percent", "Yield"),
    data_table.column("cupboard_plates", "Cupboard took"),
    data_table.column("portion_cost", "A portion"),
    data_table.column("menu_price", "Menu price"),
    data_table.actions_column("Tear out", width: 100),
  ]
  live table =
    data_table.table(kitchen.entries.reversed().map(summarise), row => "{row.id}", @columns)

  <section class="loose-sheet" tabindex="-1">
    <h2>"Joints in this book"</h2>
    <data_table.Table table={@table} label="Joints in this book">
      view cell(row, field) {
        match field {
          "name" => <button class="link" on.click={kitchen.open(row.id)}>{row.name}</button>
          "actions" => <button
            class="link"
            aria-label="Tear out {row.name}"
            on.click={ask_to_tear_out(row.id, recipe.marked_name(row.name, row.pace))}
          >
            "Tear out"
          </button>
          else => "{row.text(field)}"
        }
      }
    </data_table.Table>
    if @table.page_count > 1 { <data_table.Footer table={@table}/> }
  </section>
}

action ask_to_tear_out(id: Int, name: Text) {
  skip if running

  is_sure = await dialog.confirm(
    "Tear out {name}?",
    detail: "Its weights, its timer and its costing will be gone for good.",
    accept: "Tear it out",
    decline: "Keep it",
    is_destructive: true,
  )
  if is_sure { kitchen.tear_out(id) }
}
