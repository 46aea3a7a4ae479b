// What she has typed on a stage's page, and the queries that it can raise.
import ../parts/field { Query }
import ../rules/joint { Reading, Refusal, Stage, Stockpot }
import ../rules/measures { read_grams, read_pence, read_weight, weight_text }

pub data Draft { weight: Text = "", kept: Text = "", worth: Text = "", minutes: Text = "" }

const weight_query = Query {
  field: "weight",
  words: "Write the weight in kilograms, such as 4.850, up to 50.",
}

const kept_query = Query { field: "kept", words: "Write their weight in kilograms, such as 0.450." }
const worth_query = Query { field: "worth", words: "Write their worth by the kilo, such as 2.50." }

pub fn Draft.reading(self, stage: Stage) -> Reading {
  grams = read_weight(@weight) else fail weight_query
  Reading { stage, grams, stockpot: if stage == :trim { @stockpot() } else { Stockpot {} } }
}

fn Draft.stockpot(self) -> Stockpot {
  if @kept.is_blank() and @worth.is_blank() { return Stockpot {} }
  grams = read_grams(@kept) else fail kept_query
  if grams == 0 { return Stockpot {} }
  Stockpot { grams, pence_per_kilo: read_pence(@worth) else fail worth_query }
}

pub fn query_for(refusal: Refusal) -> Query {
  match refusal {
    :heavier_than_before(grams) => Query {
      field: "weight",
      words: "Are you sure? It was only {weight_text(grams)} at the weighing before, and a joint can’t gain. "
        + "Look for a tray on the scale, or turn back and correct that weight. Nothing has been changed.",
    }
    :lighter_than_after(grams) => Query {
      field: "weight",
      words: "Are you sure? It was still {weight_text(grams)} at the weighing after, and a joint can’t gain. "
        + "Nothing has been changed.",
    }
    :more_than_came_off(grams) => Query {
      field: "weight",
      words: "That means {weight_text(grams)} was trimmed off, which is less than the stockpot has. "
        + "Nothing has been changed.",
    }
    :trimmings_dearer_than_joint => Query {
      field: "weight",
      words: "That would make the trimmings dearer by the kilo than the joint itself. Nothing has been changed.",
    }
    :out_of_turn => Query { field: "weight", words: "This stage isn’t waiting to be weighed." }
  }
}
