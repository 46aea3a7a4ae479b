// What she has typed on a stage's page, and how it's read.
import json { Json }
import ../parts/field { Query }
import ../rules/joint { Joint, Reading, Stage, Stockpot }
import ../rules/measures { Grams, plain_kilos, plain_pounds, read_grams, read_pence, read_scale }
import ../rules/practice { usual_minutes }

pub data StageDraft {
  weight: Text = "",
  is_in_tray: Bool = false,
  kept: Text = "",
  worth: Text = "",
  minutes: Text = "",
}

pub StageDraft is Json

const weight_query = Query {
  field: "weight",
  words: "Write the weight in kilograms, such as 4.850, up to 50.",
}

const kept_query = Query { field: "kept", words: "Write their weight in kilograms, such as 0.450." }
const worth_query = Query { field: "worth", words: "Write their worth by the kilo, such as 2.50." }

// No roasting time is suggested for a real joint, since that's for the chef to judge.
pub fn StageDraft.fresh(joint: Joint) -> StageDraft {
  stage = joint.stage() else return StageDraft {}
  if stage == :roast and joint.pace == :real { return StageDraft {} }
  StageDraft { minutes: "{usual_minutes(stage)}" }
}

pub fn StageDraft.of(reading: Reading) -> StageDraft {
  weighed = StageDraft { weight: plain_kilos(reading.grams), is_in_tray: reading.is_in_tray }
  stockpot = reading.stockpot
  if stockpot.grams == 0 { return weighed }
  StageDraft {
    ..weighed,
    kept: plain_kilos(stockpot.grams),
    worth: plain_pounds(stockpot.pence_per_kilo),
  }
}

pub fn StageDraft.reading(self, joint: Joint, stage: Stage) -> Reading {
  // If a tray is on the invoice, or one that's given later would come off any weighing, the tick
  // that's sent is the one that she set. Otherwise there's no tick on the page, and none is sent.
  spec is_hers = joint.tray > 0 or any weighed in joint.weighings { weighed.is_in_tray }
  claim if succeeds { result.is_in_tray == (is_hers and @is_in_tray) }

  is_in_tray = @is_in_tray and joint.offers_ticks()
  grams = read_scale(@weight) else fail weight_query
  if grams == 0 and stage != :hold { fail weight_query }
  if Grams.of(grams) is none and not is_in_tray { fail weight_query }
  Reading {
    stage,
    grams,
    is_in_tray,
    stockpot: if stage == :trim { @stockpot() } else { Stockpot {} },
  }
}

// Whether the stage is over, and this says something other than what was written. It goes by the
// figures, so "3" doesn't differ from "3.000".
pub fn StageDraft.differs(self, joint: Joint, stage: Stage) -> Bool {
  written = StageDraft.of(joint.reading(stage) else return false)
  (@reading(joint, stage) != written.reading(joint, stage)) catch _ { true }
}

fn StageDraft.stockpot(self) -> Stockpot {
  if @kept.is_blank() and @worth.is_blank() { return Stockpot {} }
  grams = read_grams(@kept) else fail kept_query
  if grams == 0 { return Stockpot {} }
  Stockpot { grams, pence_per_kilo: read_pence(@worth) else fail worth_query }
}
