// Carving a rested joint, and the room that its last two weighings have to leave for that.
part of joint

// No more comes off the joint than it weighed once rested, and some meat is served or left. Until
// the last weighing, `left` is none, and all that isn't carved may still be there.
spec fn adds_up(rested: Int, served: Int, waste: Int, left: Int?) -> Bool {
  match left {
    some(grams) => served + waste + grams <= rested and served + grams > 0
    none => served + waste <= rested and waste < rested
  }
}

spec fn is_plate_sized(plates: Int, grams: Int) -> Bool { 50 * plates <= grams <= 1000 * plates }

pub fn Joint.plates_served(self) -> Int { @carvings.sum(it => it.cut.plates()) }
pub fn Joint.served_grams(self) -> Int { @carvings.sum(it => it.cut.served_grams()) }
pub fn Joint.waste_grams(self) -> Int { @carvings.sum(it => it.cut.waste_grams()) }

// What's still there: the latest weighing, less anything that has been carved since. It's none
// until the joint is weighed.
pub fn Joint.most_left(self) -> Int? {
  latest = try @weighings.last()
  if @stage() == :hold { latest.grams - @served_grams() - @waste_grams() } else { latest.grams }
}

// An id is never used twice, so a tab that's out of date can't correct the wrong carving.
pub fn Joint.carve(edit self, cut: Cut) {
  claim succeeds
    == (old self).takes(cut.plates(), cut.grams(), old @served_grams(), old @waste_grams())
  claim if fails {
    identical(self, old self)
  } else {
    @carvings == old @carvings + [Carving { id: @last_carving_id, cut }]
      and @last_carving_id > old @last_carving_id
  }

  claim identical(self, Joint {
    ..old self,
    carvings: @carvings,
    last_carving_id: @last_carving_id,
  })

  if @objection_to_cut(cut, @served_grams(), @waste_grams()) is some(refusal) { fail refusal }

  @last_carving_id += 1
  @carvings.push(Carving { id: @last_carving_id, cut })
}

pub fn Joint.correct_carving(edit self, id: Int, cut: Cut) {
  spec found = old @carvings.find_where(it => it.id == id)
  claim if found is some(at) {
    replaced = old @carvings[at].cut
    succeeds == (old self).takes(
      cut.plates(),
      cut.grams(),
      old @served_grams() - replaced.served_grams(),
      old @waste_grams() - replaced.waste_grams(),
    )
  } else {
    fails
  }

  claim if fails {
    identical(self, old self)
  } else {
    @carvings.size == old @carvings.size and every at, other in old @carvings {
      @carvings[at] == if at == found { Carving { id, cut } } else { other }
    }
  }

  claim identical(self, Joint { ..old self, carvings: @carvings })

  position = @carvings.find_where(it => it.id == id) else fail Refusal.struck_out
  was = @carvings[position].cut
  if cut is :waste(_) and @is_only_meat(was) { fail Refusal.only_meat }

  (served, waste) = (@served_grams() - was.served_grams(), @waste_grams() - was.waste_grams())
  if @objection_to_cut(cut, served, waste) is some(refusal) { fail refusal }

  @carvings[position].cut = cut
}

// A second press, or one from a page that's out of date, does nothing.
pub fn Joint.strike_out_carving(edit self, id: Int) {
  spec found = old @carvings.find_where(it => it.id == id)
  spec meat = old @served_grams() + (old @most_left() else 0)
  claim fails
    == (@is_finished() and found is some(at) and old @carvings[at].cut.served_grams() == meat)
  claim if succeeds and found is some(at) {
    @carvings == old @carvings[..at] + old @carvings[at + 1..]
  } else {
    identical(self, old self)
  }

  claim identical(self, Joint { ..old self, carvings: @carvings })

  position = @carvings.find_where(it => it.id == id) else return
  if @is_only_meat(@carvings[position].cut) { fail Refusal.only_meat }

  _ = @carvings.remove(position)
}

// Whether she sold out, and this carving is all that was served.
fn Joint.is_only_meat(self, cut: Cut) -> Bool {
  @weighing(:hold)?.grams == 0 and cut.served_grams() == @served_grams()
}

// Whether a carving keeps the rules, beside others of `served` and `waste` grams. Waste has no
// plates.
spec fn Joint.takes(self, plates: Int, grams: Int, served: Int, waste: Int) -> Bool {
  rested = @weighing(:rest) else return false
  left = @weighing(:hold)?.grams
  if plates == 0 {
    return grams > 0 and adds_up(rested.grams, served, waste + grams, left)
  }

  is_plate_sized(plates, grams) and adds_up(rested.grams, served + grams, waste, left)
}

// Why this can't be carved, if it can't. `served` and `waste` are the other carvings' grams.
fn Joint.objection_to_cut(self, cut: Cut, served: Int, waste: Int) -> Refusal? {
  proved require served >= 0 and waste >= 0
  proved require cut is :served(_, _) or served > 0 or @weighing(:hold)?.grams != 0
  claim (result is none) == @takes(cut.plates(), cut.grams(), served, waste)
  claim if result is some(:more_than_rested(fit) | :no_meat(fit) | :not_plate_sized(fit)) {
    is_nearest(fit, cut.grams(), grams => @takes(cut.plates(), grams, served, waste))
  }

  rested = @weighing(:rest) else return :out_of_turn
  left = @weighing(:hold)?.grams
  room = rested.grams - served - waste - (left else 0)

  match cut {
    :served(plates, grams) => {
      fit = try nearest_fit(grams, lightest_plate * plates, min(heaviest_plate * plates, room))
      if grams > room { :more_than_rested(fit) } else { :not_plate_sized(fit) }
    }
    :waste(grams) => {
      // If nothing is served, there has to be something for the last weighing to find.
      fit = try nearest_fit(grams, 1, if served == 0 and left is none { room - 1 } else { room })
      if grams > room { :more_than_rested(fit) } else { :no_meat(fit) }
    }
  }
}

spec fn Joint.has_room_for_carvings(self, stage: Stage, grams: Int) -> Bool {
  rested = @weighing(:rest) else return true
  match stage {
    :rest => adds_up(grams, @served_grams(), @waste_grams(), @weighing(:hold)?.grams)
    :hold => adds_up(rested.grams, @served_grams(), @waste_grams(), grams)
    else => true
  }
}

// The carvings lie between the last two weighings, and these judge each of those beside the other.
// If there are no carvings, the two are just neighbours, and are queried as any others are.
fn Joint.objection_to_rested(self, rested: Int, left: Int?) -> Refusal? {
  if @carvings.is_empty() { return none }

  waste = @waste_grams()
  accounted = @served_grams() + waste + (left else 0)
  least = max(accounted, waste + 1)
  if rested < accounted { return :more_than_rested(:at_least(least)) }
  if rested < least { return :no_meat(:at_least(least)) }
  none
}

fn Joint.objection_to_left(self, rested: Int, left: Int) -> Refusal? {
  served = @served_grams()
  if left + served == 0 { return :no_meat(:at_least(1)) }
  if @carvings.is_empty() { return none }

  room = rested - served - @waste_grams()
  if left > room { :more_than_rested(:at_most(room)) } else { none }
}
