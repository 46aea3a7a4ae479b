// The form in which a carving is written down or corrected.
import json { Json }
import ../parts/field { Field, Query }
import ../rules/carving { Cut }
import ../rules/measures { Weight, plain_kilos, read_plate_count, read_weight }

// A carving as it's typed.
pub data CarvingDraft { is_waste: Bool = false, plates: Text = "", weight: Text = "" }
pub CarvingDraft is Json

// Both can be on the screen at once, so each has ids of its own for its fields.
pub table CarvingForm | plates_id: Literal | weight_id: Literal {
  adding              | "new-plates"       | "new-weight"
  correcting          | "old-plates"       | "old-weight"
}

const plates_advice = "Write how many plates went out, from 1 to 1000."
const weight_advice = "Write the weight in kilograms, such as 0.340, above 0 and up to 50."

pub fn CarvingDraft.of(cut: Cut) -> CarvingDraft {
  weight = plain_kilos(cut.grams())
  match cut {
    :served(plates, _) => CarvingDraft { plates: "{plates}", weight }
    :waste(_) => CarvingDraft { is_waste: true, weight }
  }
}

// Waste has no field for plates, so any that were typed there are out of view.
pub fn CarvingDraft.is_blank(self) -> Bool {
  @weight.is_blank() and (@is_waste or @plates.is_blank())
}

pub fn CarvingDraft.cut(self, form: CarvingForm) -> Cut {
  if @is_waste { return :waste(@grams(form)) }
  plates = read_plate_count(@plates) else fail Query { field: form.plates_id, words: plates_advice }
  :served(plates, @grams(form))
}

fn CarvingDraft.grams(self, form: CarvingForm) -> Weight {
  read_weight(@weight) else fail Query { field: form.weight_id, words: weight_advice }
}

pub view CarvingFields(form: CarvingForm, edit typed: CarvingDraft, query: Query?, on.choose) {
  fn choose(is_waste: Bool) {
    @typed.is_waste = is_waste
    on.choose()
  }

  <div class="segmented" role="group" aria-label="Kind of carving">
    <button type="button" aria-pressed={not @typed.is_waste} on.click={choose(false)}>
      "Served"
    </button>
    <button type="button" aria-pressed={@typed.is_waste} on.click={choose(true)}>"Waste"</button>
  </div>
  <div class="carving-fields" class.waste={@typed.is_waste}>
    if not @typed.is_waste {
      <Field id={"{form.plates_id}"} label="Plates" text={edit @typed.plates} query={query}/>
    }
    <Field
      id={"{form.weight_id}"}
      label={if @typed.is_waste { "Weight of the waste" } else { "Their meat, in all" }}
      text={edit @typed.weight}
      query={query}
      after="kg"
      hint={if @typed.is_waste { "Bone, string or dry ends. It earns no credit." } else { "" }}
    />
  </div>
}
