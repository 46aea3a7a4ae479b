import ../kitchen
import ../parts/field { Field, Query }
import ../rules/book { Entry }
import ../rules/joint { Refusal, Stage }
import ./draft { Draft, query_for }
import ./recipe

// The weighing that ends the current stage.
pub view WeighingForm(entry: Entry, stage: Stage, edit typed: Draft) {
  var query: Query? = none

  fn submit() {
    @query = none
    kitchen.weigh(entry.id, @typed.reading(stage)) catch problem {
      @query = match problem {
        Query(asked) => asked
        Refusal(refusal) => query_for(refusal)
      }
    }

    if @query is some(asked) { Window.focus(asked.field) }
  }

  <form on.submit={submit()}>
    <WeighingFields stage={stage} typed={edit @typed} query={@query}/>
    <footer><button class="primary">"Write it down"</button></footer>
  </form>
}

view WeighingFields(stage: Stage, edit typed: Draft, query: Query?) {
  <Field
    id="weight"
    label={recipe.weight_label(stage)}
    text={edit @typed.weight}
    query={query}
    after="kg"
  />
  if stage == :trim {
    <div class="pair">
      <Field
        id="kept"
        label="Kept for the stockpot"
        text={edit @typed.kept}
        query={query}
        after="kg"
        hint="Leave both blank if none."
      />
      <Field
        id="worth"
        label="Their worth"
        text={edit @typed.worth}
        query={query}
        before="£"
        after="a kilo"
        hint="What stock bones would cost."
      />
    </div>
  }
}
