// The part of the Hold page where carvings are added, listed and corrected.
import fields
import extra/data_table
import widgets/dialog
import widgets/toasts
import ../kitchen
import ../parts/field { Query }
import ../rules/book { Entry }
import ../rules/carving { Carving }
import ../rules/joint { Joint }
import ../rules/measures { count_text, weight_text }
import ./carving_form { CarvingDraft, CarvingFields }
import ./draft { query_for }
import ./stale_query { DropStaleQuery }

// `typed` is the new carving.
pub view Carvings(entry: Entry, edit typed: CarvingDraft) {
  var opened: Int? = none

  <section class="carvings" aria-label="Carvings" tabindex="-1">
    <h3>"Carvings"</h3>
    <NewCarving entry={entry} typed={edit @typed}/>
    <p class="left-over" role="status">{left_text(entry.joint)}</p>
    if not entry.joint.carvings.is_empty() {
      <CarvingList entry={entry} on.open={@opened = value}/>
    }
  </section>
  if entry.joint.carvings.first_where(it => it.id == @opened) is some(carving) {
    <Correction key={carving} entry={entry} carving={carving} on.close={@opened = none}/>
  }
}

fn left_text(joint: Joint) -> Text {
  grams = joint.most_left() else panic("only a rested joint has a Hold page")
  if grams == 0 { return "Nothing is left." }
  weight = weight_text(grams)
  if joint.stage() is none { "{weight} was left." } else { "At most {weight} is left." }
}

view NewCarving(entry: Entry, edit typed: CarvingDraft) {
  var query: Query? = none

  fn add() {
    cut = @typed.cut("new")
    kitchen.carve(entry.id, cut) catch refusal { fail query_for(:carving(cut), refusal) }
  }

  fn submit() {
    add() catch asked {
      Window.focus(asked.field)
      @query = asked
      return
    }

    @query = none
    @typed = CarvingDraft {}
  }

  <DropStaleQuery joint={entry.joint} query={edit @query}/>
  <form on.submit={submit()}>
    <CarvingFields form="new" typed={edit @typed} query={edit @query}/>
    <footer><button class="outlined">"Add the carving"</button></footer>
  </form>
}

data Row { id: Int, kind: Text, weight: Text }
Row is fields.Fields

fn Row.of(carving: Carving) -> Row {
  kind = if carving.cut is :served(plates, _) { count_text(plates, "plate") } else { "Waste" }
  Row { id: carving.id, kind, weight: weight_text(carving.cut.grams()) }
}

// The newest comes first, where she can check it without scrolling.
view CarvingList(entry: Entry, on.open: Int) {
  live columns = [
    data_table.column("kind", "Carving", sortable: false),
    data_table.column("weight", "Weight", sortable: false, numeric: true),
    data_table.actions_column("Correct or strike out", width: 140),
  ]
  live table =
    data_table.table(entry.joint.carvings.reversed().map(Row.of), row => "{row.id}", @columns)

  <data_table.Table table={@table} label="Carvings, the newest first" cards={false}>
    view cell(row, field) {
      match field {
        "kind" => "{row.kind}"
        "weight" => "{row.weight}"
        else => <button
          class="link"
          aria-label="Correct or strike out {row.kind}, {row.weight}"
          on.click={on.open(row.id)}
        >
          "Correct or strike out"
        </button>
      }
    }
  </data_table.Table>
  if @table.page_count > 1 { <data_table.Footer table={@table}/> }
}

// This has to be given a new key whenever the carving changes.
view Correction(entry: Entry, carving: Carving, on.close) {
  var typed = CarvingDraft.of(carving.cut)
  var query: Query? = none

  fn ask(asked: Query) {
    Window.focus(asked.field)
    @query = asked
  }

  fn correct() {
    cut = @typed.cut("old") catch unread { return ask(unread) }
    kitchen.correct_carving(entry.id, carving.id, cut) catch refusal {
      asked = query_for(:carving_correction(carving.id, cut), refusal)

      // If another tab has struck it out, this dialog goes with its carving.
      if refusal == :struck_out { toasts.show(asked.words, kind: :error) } else { ask(asked) }
      return
    }

    toasts.show("Corrected.", kind: :success)
    on.close()
  }

  fn strike_out() {
    kitchen.strike_out_carving(entry.id, carving.id) catch refusal {
      return ask(query_for(:striking_out(carving.id), refusal))
    }

    toasts.show("Struck out.", kind: :success)
    on.close()
  }

  <DropStaleQuery joint={entry.joint} query={edit @query}/>
  <dialog.Dialog aria-labelledby="correction" on.close={on.close()}>
    <form on.submit={correct()}>
      <h2 id="correction">"Correct a carving"</h2>
      <CarvingFields form="old" typed={edit @typed} query={edit @query}/>
      <footer>
        <button class="primary">"Correct the carving"</button>
        <button type="button" class="outlined" on.click={strike_out()}>"Strike it out"</button>
        <button type="button" class="link" on.click={on.close()}>"Leave it"</button>
      </footer>
    </form>
  </dialog.Dialog>
}
