// The part of the Hold page where carvings are added, listed and corrected.
import fields
import extra/data_table
import widgets/dialog
import widgets/toasts
import ../kitchen
import ../rules/attempt { Attempt }
import ../rules/book { Entry }
import ../rules/carving { Carving }
import ../rules/joint { Joint }
import ../rules/measures { count_text, weight_text }
import ./carving_form { CarvingDraft, CarvingFields, CarvingForm }
import ./querying { Refused, querying }
import ./refusal_words { explain }

// `typed` is the new carving.
pub view Carvings(entry: Entry, edit typed: CarvingDraft) {
  var opened: Int? = none

  <section class="carvings" aria-label="Carvings" tabindex="-1">
    <h3>"Carvings"</h3>
    <NewCarving entry={entry} typed={edit @typed}/>
    <p class="left-over" role="status">{left_text(entry.joint)}</p>
    if not entry.joint.carvings.is_empty() {
      <CarvingList entry={entry} on.open={@opened = value}/>
    }
  </section>
  if entry.joint.carvings.first_where(it => it.id == @opened) is some(carving) {
    <CarvingDialog key={carving} entry={entry} carving={carving} on.close={@opened = none}/>
  }
}

fn left_text(joint: Joint) -> Text {
  grams = joint.most_left() else panic("only a rested joint has a Hold page")
  if grams == 0 { return "Nothing is left." }
  weight = weight_text(grams)
  if joint.is_finished() { "{weight} was left." } else { "At most {weight} is left." }
}

view NewCarving(entry: Entry, edit typed: CarvingDraft) {
  live form = querying()

  fn add() {
    cut = @typed.cut(:adding)
    kitchen.carve(entry.id, cut) catch refusal {
      fail Refused { attempt: :carving(cut), refusal, field: CarvingForm.adding.weight_id }
    }

    @typed = CarvingDraft {}
  }

  <form on.submit={@form.send(add)}>
    <CarvingFields
      form={:adding}
      typed={edit @typed}
      query={@form.query}
      on.choose={@form.clear()}
    />
    <footer><button class="outlined">"Add the carving"</button></footer>
  </form>
}

data Row { id: Int, kind: Text, weight: Text }
Row is fields.Fields

fn Row.of(carving: Carving) -> Row {
  kind = if carving.cut is :served(plates, _) { count_text(plates, "plate") } else { "Waste" }
  Row { id: carving.id, kind, weight: weight_text(carving.cut.grams()) }
}

// The newest comes first, where she can check it without scrolling.
view CarvingList(entry: Entry, on.open: Int) {
  live columns = [
    data_table.column("kind", "Carving", sortable: false),
    data_table.column("weight", "Weight", sortable: false, numeric: true),
    data_table.actions_column("Correct or strike out", width: 140),
  ]
  live table =
    data_table.table(entry.joint.carvings.reversed().map(Row.of), row => "{row.id}", @columns)

  <data_table.Table table={@table} label="Carvings, the newest first" cards={false}>
    view cell(row, field) {
      match field {
        "kind" => "{row.kind}"
        "weight" => "{row.weight}"
        else => <button
          class="link"
          aria-label="Correct or strike out {row.kind}, {row.weight}"
          on.click={on.open(row.id)}
        >
          "Correct or strike out"
        </button>
      }
    }
  </data_table.Table>
  if @table.page_count > 1 { <data_table.Footer table={@table}/> }
}

// Corrects a carving or strikes it out. It has to be given a new key whenever the carving changes.
view CarvingDialog(entry: Entry, carving: Carving, on.close) {
  var typed = CarvingDraft.of(carving.cut)
  live form = querying()

  fn correct() {
    cut = @typed.cut(:correcting)
    attempt = Attempt.carving_correction(carving.id, cut)
    kitchen.correct_carving(entry.id, carving.id, cut) catch refusal {
      // If another tab has struck it out, this dialog goes with its carving.
      if refusal == :struck_out {
        return toasts.show(explain(refusal, attempt, entry.joint), kind: :error)
      }

      fail Refused { attempt, refusal, field: CarvingForm.correcting.weight_id }
    }

    toasts.show("Corrected.", kind: :success)
    on.close()
  }

  fn strike_out() {
    attempt = Attempt.striking_out(carving.id)
    kitchen.strike_out_carving(entry.id, carving.id) catch refusal {
      fail Refused { attempt, refusal, field: CarvingForm.correcting.weight_id }
    }

    toasts.show("Struck out.", kind: :success)
    on.close()
  }

  <dialog.Dialog aria-labelledby="correction" on.close={on.close()}>
    <form on.submit={@form.send(correct)}>
      <h2 id="correction">"Correct a carving"</h2>
      <CarvingFields
        form={:correcting}
        typed={edit @typed}
        query={@form.query}
        on.choose={@form.clear()}
      />
      <footer>
        <button class="primary">"Correct the carving"</button>
        <button type="button" class="outlined" on.click={@form.send(strike_out)}>
          "Strike it out"
        </button>
        <button type="button" class="link" on.click={on.close()}>"Leave it"</button>
      </footer>
    </form>
  </dialog.Dialog>
}
