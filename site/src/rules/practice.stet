// A make-believe joint, and the scale that weighs it.
import ./joint { Joint, Reading, Stage, Stockpot }
import ./measures { Grams }
import ./pricing { Terms }

pub const name = "Practice topside"
pub const invoice_price = 6240
pub const terms = Terms { sides: 120 }

const delivered_grams = 5200
const stock_pence_per_kilo = 250

pub table usual_minutes(stage: Stage) -> Int {
  :roast => 100
  :rest  => 30
  :hold  => 180
  else   => 0
}

// What a stage takes in its usual time, in grams for each kilogram.
table usual_loss(stage: Stage) -> Int {
  :weigh => 0
  :trim  => 115
  :roast => 220
  :rest  => 35
  :hold  => 125
}

// What the scale would show now. It goes from the last weight that she wrote, whatever that was,
// and weighs only what hasn't been carved.
pub fn scale_reading(joint: Joint, now: Moment) -> Reading? {
  // However the joint has been carved, nothing stands in the way of the last reading.
  claim if joint.stage() == :hold {
    result is some(reading) and reading.stage == :hold and joint.objection_to(reading) is none
  }

  stage = try joint.stage()
  whole = joint.most_left() else return Reading { stage, grams: delivered_grams }
  lost = whole * loss_so_far(joint, stage, now) / 1000
  stockpot = Stockpot { grams: Grams(lost * 3 / 4), pence_per_kilo: stock_pence_per_kilo }
  Reading { stage, grams: Grams(whole - lost), stockpot }
}

// A wait loses weight quickly at first and then more slowly, towards twice its usual loss.
fn loss_so_far(joint: Joint, stage: Stage, now: Moment) -> Int {
  if not stage.has_wait() { return usual_loss(stage) }
  wait = joint.timer else return 0
  minutes = max(wait.minutes - wait.left(now) / 1m, 0)
  2 * usual_loss(stage) * minutes / (minutes + usual_minutes(stage))
}
