// Writing down the weighing that ends a stage, and correcting one.
part of joint

// Ends the current stage. If its timer is still running, that cuts the wait short.
pub fn Joint.weigh(edit self, reading: Reading, now: Moment) {
  spec meat = (old self).less_tray(reading)
  spec is_heavier = any earlier in old @weighings { meat > earlier.grams }
  spec is_in_turn =
    old @stage() == reading.stage and (old @timer is not none or not reading.stage.has_wait())
  spec is_early = old @timer is some(wait) and now < wait.due
  spec has_room = (old self).has_room_for_stockpot(reading)
    and (old self).has_room_for_carvings(reading.stage, meat)
  claim succeeds
    == (is_in_turn and is_joint_sized(Int(reading.stage), meat) and not is_heavier and has_room)
  claim if fails { identical(self, old self) }
  claim if succeeds {
    added = Weighing {
      grams: Grams(meat),
      at: now,
      timer: old @timer,
      is_in_tray: reading.is_in_tray,
    }

    @weighings == old @weighings + [added]
  }

  claim if succeeds { @is_provisional() == (old @is_provisional() or is_early) }
  claim if succeeds { @timer is none }  // No wait runs on the timer of the one before.
  claim @stockpot
    == if succeeds and reading.stage == :trim { reading.stockpot } else { old @stockpot }

  if @stage() != reading.stage { fail Refusal.out_of_turn }
  if reading.stage.has_wait() and @timer is none { fail Refusal.out_of_turn }
  if @objection_to(reading) is some(refusal) { fail refusal }

  grams = Grams(@meat_in(reading))
  @weighings.push(Weighing { grams, at: now, timer: @timer.take(), is_in_tray: reading.is_in_tray })
  if reading.stage == :trim { @stockpot = reading.stockpot }
}

// Mends a slip in a stage that's over. No correction can make a short wait look like a full one.
pub fn Joint.correct(edit self, reading: Reading) {
  spec meat = (old self).less_tray(reading)
  spec is_over = Int(reading.stage) < old @weighings.size
  spec is_in_order = every position, other in old @weighings {
    (position >= Int(reading.stage) or meat <= other.grams)
      and (position <= Int(reading.stage) or meat >= other.grams)
  }

  spec has_room = (old self).has_room_for_stockpot(reading)
    and (old self).has_room_for_carvings(reading.stage, meat)
  claim succeeds
    == (is_over and is_joint_sized(Int(reading.stage), meat) and is_in_order and has_room)
  claim if fails {
    identical(self, old self)
  } else {
    @weighing(reading.stage) == Weighing {
      ..old @weighings[Int(reading.stage)],
      grams: Grams(meat),
      is_in_tray: reading.is_in_tray,
    }
  }

  claim every other: Stage {
    other == reading.stage or @weighing(other) == old @weighing(other)
  }

  claim @weighing(reading.stage)?.at == old @weighing(reading.stage)?.at
  claim @weighing(reading.stage)?.timer == old @weighing(reading.stage)?.timer
  claim @timer == old @timer
  claim @is_provisional() == old @is_provisional()
  claim @stockpot
    == if succeeds and reading.stage == :trim { reading.stockpot } else { old @stockpot }

  if @weighing(reading.stage) is none { fail Refusal.out_of_turn }
  if @objection_to(reading) is some(refusal) { fail refusal }

  grams = Grams(@meat_in(reading))
  @weighings[Int(reading.stage)].grams = grams
  @weighings[Int(reading.stage)].is_in_tray = reading.is_in_tray
  if reading.stage == :trim { @stockpot = reading.stockpot }
}

// Why this reading can't stand beside the other entries, if it can't. It's judged by its meat
// alone.
pub fn Joint.objection_to(self, reading: Reading) -> Refusal? {
  // The weight that she's told of is that of the neighbour which stands in the way.
  claim if result is some(:heavier_than_before(grams)) {
    grams < @less_tray(reading) and @weighings.get(Int(reading.stage) - 1)?.grams == grams
  }

  claim if result is some(:lighter_than_after(grams)) {
    grams > @less_tray(reading) and @weighings.get(Int(reading.stage) + 1)?.grams == grams
  }

  // If the carvings stand in the way, she's told of the nearest weight that leaves room for them.
  claim if result is some(:more_than_rested(fit) | :no_meat(fit)) {
    is_nearest(
      fit,
      @less_tray(reading),
      grams => grams >= 0 and @has_room_for_carvings(reading.stage, grams),
    )
  }

  (stage, meat) = (reading.stage, @meat_in(reading))
  if objection_to_size(stage, meat, @tray) is some(refusal) { return refusal }

  left = @weighing(:hold)?.grams
  if stage == :rest and @objection_to_rested(meat, left) is some(refusal) { return refusal }
  if stage == :hold
      and @weighing(:rest) is some(rested)
      and @objection_to_left(rested.grams, meat) is some(refusal) {
    return refusal
  }

  (position, grams) = (Int(stage), Grams(meat))
  if objection_to_gain(@weighings.get(position - 1)?.grams, meat) is some(refusal) {
    return refusal
  }

  if @weighings.get(position + 1) is some(after) and grams < after.grams {
    return :lighter_than_after(after.grams)
  }

  if stage == :weigh and @weighing(:trim) is some(trimmed) {
    return @stockpot.objection(@paid, grams, trimmed.grams)
  }

  if stage == :trim and @weighing(:weigh) is some(delivered) {
    return reading.stockpot.objection(@paid, delivered.grams, grams)
  }

  none
}

// A joint weighs something, and 50 kg at most. Only the last weighing may find nothing.
spec fn is_joint_sized(position: Int, grams: Int) -> Bool {
  0 < grams <= 50_000 or (grams == 0 and position == Int(Stage.hold))
}

fn objection_to_size(stage: Stage, meat: Int, tray: Tray) -> Refusal? {
  least = if stage == :hold { 0 } else { 1 }
  if meat < least { return :no_more_than_tray(tray) }
  if Grams.of(meat) is none { return :too_heavy }
  none
}

fn objection_to_gain(before: Int?, meat: Int) -> Refusal? {
  if before is some(grams) and meat > grams { :heavier_than_before(Grams(grams)) } else { none }
}
