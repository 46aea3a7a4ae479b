// The part of the Hold page where carvings are added and listed.
import fields
import storage
import extra/data_table
import ../kitchen
import ../parts/field { Query }
import ../rules/book { Entry }
import ../rules/carving { Carving }
import ../rules/joint { Joint, Refusal }
import ../rules/measures { count_text, weight_text }
import ./carving_form { CarvingDraft, CarvingFields, query_for_carving }

pub view Carvings(entry: Entry) {
  <section class="carvings" aria-label="Carvings">
    <h3>"Carvings"</h3>
    <NewCarving entry={entry}/>
    <p class="left-over" role="status">{left_text(entry.joint)}</p>
    if not entry.joint.carvings.is_empty() { <CarvingList entry={entry}/> }
  </section>
}

fn left_text(joint: Joint) -> Text {
  grams = joint.most_left() else panic("only a rested joint has a Hold page")
  if grams == 0 { return "Nothing is left." }
  weight = weight_text(grams)
  if joint.stage() is none { "{weight} was left." } else { "At most {weight} is left." }
}

// What's typed is kept in the tab's storage until it's added.
view NewCarving(entry: Entry) {
  live kept = storage.slot(
    "carving/{entry.id}/{entry.begun}",
    CarvingDraft {},
    area: :session,
    shows_notice: false,
  )
  var typed = @kept.value
  var query: Query? = none

  task keep_typed {
    restart on @typed

    @kept.set(@typed)
  }

  fn submit() {
    kitchen.carve(entry.id, @typed.cut("new")) catch problem {
      asked = match problem {
        Query(unread) => unread
        Refusal(refusal) => query_for_carving(refusal, "new")
      }

      Window.focus(asked.field)
      @query = asked
      return
    }

    @query = none
    @typed = CarvingDraft {}
  }

  <form on.submit={submit()}>
    <CarvingFields form="new" typed={edit @typed} query={@query}/>
    <footer><button class="outlined">"Add the carving"</button></footer>
  </form>
}

data Row { id: Int, kind: Text, weight: Text }
Row is fields.Fields

fn Row.of(carving: Carving) -> Row {
  kind = if carving.cut is :served(plates, _) { count_text(plates, "plate") } else { "Waste" }
  Row { id: carving.id, kind, weight: weight_text(carving.cut.grams()) }
}

// The newest comes first, where she can check it without scrolling.
view CarvingList(entry: Entry) {
  live columns = [
    data_table.column("kind", "Carving", sortable: false),
    data_table.column("weight", "Weight", sortable: false, numeric: true),
  ]
  live table =
    data_table.table(entry.joint.carvings.reversed().map(Row.of), row => "{row.id}", @columns)

  <data_table.Table table={@table} label="Carvings, the newest first" cards={false}/>
  if @table.page_count > 1 { <data_table.Footer table={@table}/> }
}
