import test_tabs { css, wait }
import ../device { Device }
import ../rules/joint { Reading }
import ../rules/measures { Minutes, minutes_text }
import ../rules/samples { noon, tied }
import ../rules/timer { Pace }
import ./recipe
import ../steps {
  QuietDevice, finished_topside, start_timer, trimmed_topside, wait_and_weigh, write_weight,
}

with test_tabs, Device = QuietDevice {}

test "the costing gives the cupboard's plates and the menu price" {
  tab = finished_topside()
  expect tab.texts(css(".finding p")) == [
    "The warming cupboard alone cost you 2 plates.",
    "It took 450 g, and put £0.52 on every portion. At the price below, that’s £31.36 of lunches never sold.",
  ]

  // £4.18 ÷ 0.32 × 1.2 is £15.675.
  expect tab.texts(css(".dish > *")) == ["Menu price", "£15.68"]
  expect tab.is_visible("The least that makes 68% on a plate costing £4.18, after 20% VAT.")
  expect tab.is_visible("Going by the raw weight, you’d have charged £9.00 and made 44.2%.")
  expect not tab.screen().contains("Provisional")
}

test "any wait that's cut short marks the costing, even after a correction and a reload" {
  short = each("roast", "rest", "hold")
  tab = trimmed_topside()
  for (stage, kilos) in [("roast", "3.5"), ("rest", "3.35"), ("hold", "2.9")] {
    if stage == short {
      start_timer(tab, 30)
      write_weight(tab, kilos)
      tab.click("Cut it short")
    } else {
      wait_and_weigh(tab, kilos)
    }
  }

  tab.click("Hold")
  tab.type("Weight at the end of service", "2.8")
  tab.click("Correct it")
  tab.reload()
  expect tab.texts(css(".stamp")) == ["Provisional"] and tab.is_visible("Provisional price")
  expect tab.has_text(css(".ticket"), "Provisional")
  expect tab.is_visible(tied("The {short} was cut short by 30~min. A full wait may cost you more."))
}

test "an early weighing stays early if the bell rings while she's being asked" {
  tab = trimmed_topside()
  start_timer(tab, 1)
  write_weight(tab, "3.5")
  wait(2m)
  tab.click("Cut it short")
  expect tab.has_text(css(".ticket"), "Provisional")
}

test "a cupboard that takes little, nothing or nearly everything is described as it is" {
  (kilos, plates, detail) = each(
    ("3.35", "no whole plate", "The joint came out as heavy as it went in."),
    ("3.2", "no whole plate", tied("It took 150~g, all from the end that was left over.")),
    ("0.1", "16 plates", "There isn’t one whole portion left to price. Try a smaller one."),
  )
  tab = trimmed_topside()
  for weight in ["3.5", "3.35", kilos] { wait_and_weigh(tab, weight) }
  expect tab.texts(css(".headline strong")) == [plates] and tab.is_visible(detail)
}

test "a cupboard that leaves no whole plate still has its loss given" {
  tab = trimmed_topside()
  for kilos in ["3.5", "3.35", "0.1"] { wait_and_weigh(tab, kilos) }
  expect tab.is_visible(tied("It took 3.250~kg."))
}

test "every wait that was cut short is named, and a full one isn't" {
  tab = trimmed_topside()
  start_timer(tab, 90)
  write_weight(tab, "3.5")
  tab.click("Cut it short")
  wait_and_weigh(tab, "3.35")
  start_timer(tab, 180)
  write_weight(tab, "2.9")
  tab.click("Cut it short")
  expect tab.texts(css(".caveat")) == [
    "The roast was cut short by 1 hr 30 min. The hold was cut short by 3 hr. A full wait may cost you more.",
  ]
}

// The clock may read up to two days either side of the timer's start.
type Seconds = Int where -172_800 <= it <= 172_800

test "the costing and the sheet give the same shortfall, which is never more than the timer" (
  pace: Pace,
  minutes: Minutes,
  added_at: List<Seconds>,
  weighed_at: Seconds,
) {
  var sample = Joint(6000, pace)
  for stage in [Stage.weigh, Stage.trim] { sample.weigh(Reading { stage, grams: 5000 }, noon) }
  sample.start_timer(:roast, minutes, noon)
  for at in added_at { sample.extend_timer(:roast, 10, noon + 1s * at) }
  sample.weigh(Reading { stage: :roast, grams: 3500 }, noon + 1s * weighed_at)

  written = recipe.wait_text(sample.weighings[2]) else panic("the roast was timed")
  (_, short_by) = written.cut_text(", cut short by ")
  expect (short_by is not none) == sample.is_provisional()
  if short_by is some(length) {
    expect List.filled_by(minutes + 10 * added_at.size, i => minutes_text(i + 1)).has(length)
    expect short_waits(sample) == "The roast was cut short by {length}."
  }
}
