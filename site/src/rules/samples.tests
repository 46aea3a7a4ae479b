// A joint that the tests share. It cost £60.00, and its trimmings are credited at £1.50.
import ./carving { Cut }
import ./joint { Joint, Reading, Stage, Stockpot }
import ./measures { Grams, ScaleGrams }

pub const noon = Moment.from_seconds(1_800_000_000)

const readings = [
  Reading { stage: :weigh, grams: 5000 },
  Reading { stage: :trim, grams: 4400, stockpot: Stockpot { grams: 500, pence_per_kilo: 300 } },
  Reading { stage: :roast, grams: 3500 },
  Reading { stage: :rest, grams: 3350 },
  Reading { stage: :hold, grams: 2900 },
]

// The joint after this many stages, with every wait run to its bell.
pub fn joint_after(stages: Size) -> Joint {
  var sample = Joint(6000, :real)
  for reading in readings[..stages] {
    sample.start_timer(reading.stage, 60, noon - 1h)
    sample.weigh(reading, noon) catch _ { panic("the sample's readings are in order") }
  }

  sample
}

// The joint, which rested at 3.350 kg, once it's carved and perhaps weighed for the last time.
pub fn carved_joint(cuts: [Cut], left: Grams? = none) -> Joint {
  var sample = joint_after(4)
  sample.start_timer(:hold, 60, noon)
  {
    for cut in cuts { sample.carve(cut) }
    if left is some(grams) { sample.weigh(Reading { stage: :hold, grams }, noon + 1h) }
  } catch _ {
    panic("the sample's weights add up")
  }

  sample
}

pub fn bare(stage: Stage, grams: ScaleGrams) -> Reading { Reading { stage, grams } }

pub fn ticked(stage: Stage, grams: ScaleGrams) -> Reading {
  Reading { stage, grams, is_in_tray: true }
}

// Another joint of £60.00, whose tray is 800 g. Each wait has reached its bell.
pub fn joint_with_tray(entered: [Reading]) -> Joint {
  var sample = Joint(6000, :real, tray: 800)
  for reading in entered {
    sample.weigh(reading, noon) catch _ { panic("the sample's readings are in order") }
    if sample.stage() is some(next) { sample.start_timer(next, 60, noon - 1h) }
  }

  sample
}

// The tests write ~ for a no-break space. A tab's `texts` gives that as a plain one.
pub fn tied(text: Str) -> Text { text.replace("~", "\u{a0}") }
