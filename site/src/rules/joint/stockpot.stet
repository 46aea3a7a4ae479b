// The trimmings that are credited to the stockpot, and the limits on them.
part of joint

// The trimmings that she keeps, and what she reckons they're worth.
pub data Stockpot { grams: Grams = 0, pence_per_kilo: Pence = 0 }
pub Stockpot is Json

spec fn Stockpot.fits(self, paid: Int, delivered: Int, trimmed: Int) -> Bool {
  trimmed + @grams <= delivered and @pence_per_kilo * delivered <= paid * 1000
}

spec fn Joint.has_room_for_stockpot(self, reading: Reading) -> Bool {
  if reading.stage == :weigh and @weighings.get(1) is some(trimmed) {
    return @stockpot.fits(@paid, @less_tray(reading), trimmed.grams)
  }

  if reading.stage != :trim { return true }
  delivered = @weighings.first() else return false
  reading.stockpot.fits(@paid, delivered.grams, @less_tray(reading))
}

fn Stockpot.objection(self, paid: Price, delivered: Grams, trimmed: Grams) -> Refusal? {
  if @grams > delivered - trimmed { return :more_than_came_off(delivered - trimmed) }
  if @is_dearer(paid, delivered) { return :trimmings_dearer_than_joint }
  none
}

fn Stockpot.is_dearer(self, paid: Price, delivered: Grams) -> Bool {
  @pence_per_kilo * delivered > paid * 1000
}
