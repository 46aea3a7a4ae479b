import widgets/dialog
import ../kitchen
import ../parts/field { Field, Query }
import ../rules/book { Entry }
import ../rules/joint { Joint, Reading, Stage, StillWaiting }
import ../rules/measures { duration_text, plain_kilos, read_scale, weight_text }
import ./querying { Refused, querying }
import ./recipe
import ./stage_draft { StageDraft }
import ./unsent { NotYetCorrected, unsent_correction }

const unadded_query = Query {
  field: "weight",
  words: "The carving above hasn’t been added. Add it, or empty its fields. Nothing has been changed.",
}

// The weighing that ends a stage. Once the stage is over, the same form corrects it.
pub view WeighingForm(
  entry: Entry,
  stage: Stage,
  edit typed: StageDraft,
  has_unadded_carving: Bool = false,
) {
  live is_over = entry.joint.weighing(stage) is not none
  live differs = @typed.differs(entry.joint, stage)
  live correction = unsent_correction(recipe.title(stage), @differs)

  // That carving's meat would be put down to the cupboard.
  live form = querying(hold_up: if has_unadded_carving { unadded_query } else { none })

  fn save(reading: Reading) {
    if not @is_over { return await record(entry.id, reading) }
    kitchen.correct(entry.id, reading)
    @correction.mark_sent()
  }

  fn enter() {
    reading = @typed.reading(entry.joint, stage)
    await save(reading) catch refusal {
      fail Refused { attempt: :reading(reading), refusal, field: "weight" }
    }
  }

  <form on.submit={await @form.send(enter)}>
    <WeighingFields joint={entry.joint} stage={stage} typed={edit @typed} query={@form.query}/>
    <footer>
      <button class="primary">
        if @is_over { "Correct it" } else { "Write it down" }
      </button>
      if @is_over { <NotYetCorrected differs={@differs}/> }
    </footer>
  </form>
}

// The weighing is dated from before the question, so an early one stays early however long she
// takes to answer.
fn record(id: Int, reading: Reading) {
  moment = Clock.now()
  kitchen.weigh(id, reading, moment) catch StillWaiting(wait) {
    is_sure = await dialog.confirm(
      "Cut the {reading.stage.name} short?",
      detail: "The timer has {duration_text(wait.left)} to run. Weigh now, and the final costing will be marked provisional.",
      accept: "Cut it short",
      decline: "Keep waiting",
    )
    if is_sure { kitchen.weigh_early(id, reading, moment) }
  }
}

view WeighingFields(joint: Joint, stage: Stage, edit typed: StageDraft, query: Query?) {
  live if_sold_out = if @typed.is_in_tray and joint.tray > 0 {
    "Weigh the empty tray"
  } else {
    "Write 0"
  }

  <Field
    id="weight"
    label={recipe.weight_label(stage)}
    text={edit @typed.weight}
    query={query}
    after="kg"
    hint={if stage == :hold { "Only what’s left. {@if_sold_out} if you sold out." } else { "" }}
  />
  if joint.offers_ticks() {
    <div class="tray">
      <label>
        <input type="checkbox" checked={edit @typed.is_in_tray} aria-describedby="tray-sum"/>
        "In its tray"
      </label>
      <p id="tray-sum">
        if joint.tray == 0 {
          "The invoice has no tray, so a tick takes nothing off."
        } else if @typed.is_in_tray {
          {sum_text(@typed.weight, joint.tray)}
        }
      </p>
    </div>
  }
  if stage == :trim {
    <div class="pair">
      <Field
        id="kept"
        label="For the stockpot"
        text={edit @typed.kept}
        query={query}
        after="kg"
        hint="Leave both blank if none."
      />
      <Field
        id="worth"
        label="Their worth"
        text={edit @typed.worth}
        query={query}
        before="£"
        after="a kilo"
        hint="What stock bones would cost."
      />
    </div>
  }
}

fn sum_text(typed: Str, tray: Int) -> Text {
  if read_scale(typed) is some(shown) and shown >= tray {
    "{weight_text(shown)} less {weight_text(tray)} of tray is {weight_text(shown - tray)}"
  } else {
    "Write what the scale shows, and {weight_text(tray)} of tray comes off."
  }
}
