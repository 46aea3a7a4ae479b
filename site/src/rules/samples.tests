// A joint that the tests share. It cost £60.00, and its trimmings are credited at £1.50.
import ./joint { Joint, Reading, Stockpot }

pub const noon = Moment.from_seconds(1_800_000_000)

const readings = [
  Reading { stage: :weigh, grams: 5000 },
  Reading { stage: :trim, grams: 4400, stockpot: Stockpot { grams: 500, pence_per_kilo: 300 } },
  Reading { stage: :roast, grams: 3500 },
  Reading { stage: :rest, grams: 3350 },
  Reading { stage: :hold, grams: 2900 },
]

// The joint after this many stages, with every wait run to its bell.
pub fn joint_after(stages: Size) -> Joint {
  var sample = Joint(6000, :real)
  for reading in readings[..stages] {
    sample.start_timer(reading.stage, 60, noon - 1h)
    sample.weigh(reading, noon) catch _ { panic("the sample's readings are in order") }
  }

  sample
}

// The tests write ~ for a no-break space. A tab's `texts` gives that as a plain one.
pub fn tied(text: Str) -> Text { text.replace("~", "\u{a0}") }
