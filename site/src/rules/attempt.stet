// An entry that she has sent. One that's refused is kept, to be tried again when the joint changes.
import ./carving { Cut }
import ./joint { Joint, Reading, Refusal }
import ./measures { Price, Tray }

pub type Attempt =
  | reading(Reading)
  | carving(Cut)
  | carving_correction(id: Int, cut: Cut)
  | striking_out(id: Int)
  | invoice(paid: Price, tray: Tray)

// What comes off the weight that she typed, which is nothing unless it's a ticked reading.
pub fn Attempt.tray_on_scale(self, joint: Joint) -> Tray {
  if self is :reading(reading) and reading.is_in_tray { joint.tray } else { 0 }
}

// How the joint would refuse this, if it would. It's tried on a copy.
pub fn Attempt.refusal(self, take trial: Joint) -> Refusal? {
  {
    match self {
      :reading(reading) => return trial.objection_to(reading)
      :carving(cut) => trial.carve(cut)
      :carving_correction(id, cut) => trial.correct_carving(id, cut)
      :striking_out(id) => trial.strike_out_carving(id)
      :invoice(paid, tray) => trial.correct_invoice(paid, tray)
    }
  } catch refusal {
    return refusal
  }

  none
}
