// From what a portion costs to what the menu should say.
import json { Json }
import ./costing { account, lines }
import ./joint { Joint }
import ./measures { Margin, Pence, Portion, Price, Vat }

// `sides` is the cost of everything else on the plate. The margin is gross profit, as a
// percentage of the price before VAT. `charged` is what her menu says today.
pub data Terms {
  portion: Portion = 160,
  sides: Pence = 0,
  margin: Margin = 68,
  vat: Vat = 20,
  charged: Price? = none,
}

pub Terms is Json

pub type Term = portion(Portion) | sides(Pence) | margin(Margin) | vat(Vat) | charged(Price?)

pub fn Terms.set(edit self, term: Term) {
  // Trying one term leaves all the others as they were.
  claim @portion == if term is :portion(grams) { grams } else { old @portion }
  claim @sides == if term is :sides(pence) { pence } else { old @sides }
  claim @margin == if term is :margin(percent) { percent } else { old @margin }
  claim @vat == if term is :vat(percent) { percent } else { old @vat }
  claim @charged == if term is :charged(price) { price } else { old @charged }

  match term {
    :portion(grams) => @portion = grams
    :sides(pence) => @sides = pence
    :margin(percent) => @margin = percent
    :vat(percent) => @vat = percent
    :charged(price) => @charged = price
  }
}

// The lowest price, with VAT, that meets the margin.
pub fn Terms.menu_price(self, portion_cost: Price) -> Int {
  claim @is_met(result, portion_cost) and not @is_met(result - 1, portion_cost)

  ((portion_cost + @sides) * (100 + @vat)).ceil_div(100 - @margin)
}

// The profit is at least the margin's share of the price before VAT. Both sides are multiplied by
// 100 + vat, so that nothing is rounded.
spec fn Terms.is_met(self, price: Int, portion_cost: Int) -> Bool {
  profit = price * 100 - (portion_cost + @sides) * (100 + @vat)
  profit * 100 >= @margin * price * 100
}

// What a price really earns, in tenths of a percent. It's rounded down, so a price that misses the
// target never seems to reach it.
pub fn Terms.margin_at(self, price: Int, portion_cost: Int) -> Int {
  require price > 0
  spec net = price * 100  // These two are multiplied by 100 + vat, as in `is_met`.
  spec profit = net - (portion_cost + @sides) * (100 + @vat)
  claim result * net <= profit * 1000 < (result + 1) * net
  claim (result >= @margin * 10) == @is_met(price, portion_cost)

  1000 - ((portion_cost + @sides) * (100 + @vat) * 10).ceil_div(price)
}

// If she sells every plate at the menu price, she makes her margin on all that she really spent.
pub proof fn a_sold_out_joint_makes_the_margin(joint: Joint, terms: Terms) {
  claim if lines(joint, terms.portion).last() is some(last) and last.portion_cost is some(cost) {
    takings = terms.menu_price(cost) * last.plates
    spent = joint.paid - account(joint).stockpot + terms.sides * last.plates
    takings * (100 - terms.margin) >= spent * (100 + terms.vat)
  }

  if lines(joint, terms.portion).last() is some(last) and last.portion_cost is some(cost) {
    costing.plates_cover_the_invoice(joint, terms.portion)
  }
}
