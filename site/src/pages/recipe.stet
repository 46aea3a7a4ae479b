// The book's words for each stage.
import ../rules/costing
import ../rules/joint { Stage, Weighing }
import ../rules/measures { duration_text, minutes_text }
import ../rules/timer { Pace }

pub table title(stage: Stage) -> Str {
  :weigh => "Weigh"
  :trim  => "Trim"
  :roast => "Roast"
  :rest  => "Rest"
  :hold  => "Hold"
}

pub table heading(stage: Stage) -> Str {
  :weigh => "Weigh it as it came"
  :trim  => "Trim and tie"
  :roast => "Into the oven"
  :rest  => "Leave it to rest"
  :hold  => "Hold it through lunch"
}

pub table ordinal(stage: Stage) -> Str {
  :weigh => "first"
  :trim  => "second"
  :roast => "third"
  :rest  => "fourth"
  :hold  => "last"
}

pub table weight_label(stage: Stage) -> Str {
  :weigh => "Weight as delivered"
  :trim  => "Weight once trimmed"
  :roast => "Weight out of the oven"
  :rest  => "Weight once rested"
  :hold  => "Weight at the end of service"
}

pub table condition(step: costing.Step) -> Str {
  :weigh => "Delivered"
  :trim  => "Trimmed"
  :roast => "Roasted"
  :rest  => "Rested"
  :hold  => "Held"
  :carve => "Carved"
}

// What's to blame for the weight that a step loses.
pub table culprit(step: costing.Step) -> Str {
  :weigh => "The scale"
  :trim  => "The knife"
  :roast => "The oven"
  :rest  => "Resting"
  :hold  => "The cupboard"
  :carve => "Carving"
}

// A scale that was zeroed has taken the tray off already, so she mustn't do both.
const tick_advice =
  " Or put the tray’s weight on the invoice, start from an empty scale and tick “In its tray”."

pub fn method(stage: Stage, pace: Pace) -> List<Text> {
  match stage {
    :weigh => [
      "Take the joint out of its wrapping, and pat it dry.",
      "Set a clean tray on the scale and bring it to zero. Do the same at every weighing."
        + if pace == :practice { "" } else { tick_advice },
      "Weigh the joint whole, fat, bone and all. Believe the scale, whatever the label says.",
    ]
    :trim => [
      "Take off whatever you wouldn’t serve: bone, sinew and spare fat. Tie the joint and weigh it.",
      "Weigh any trimmings that will really go in the stockpot. What goes in the bin earns nothing.",
    ]
    :roast => [
      "Roast it just as you would on a Sunday. The timer only keeps time: you judge when it’s cooked.",
      "Lift it from the tin, and weigh it at once.",
    ]
    :rest => [
      "Cover it loosely, and leave it alone for as long as you usually do.",
      "Pour the juices off for the gravy, and weigh the meat without them.",
    ]
    :hold => [
      "Hold it in the warming cupboard, at your usual safe heat, from first orders to last.",
      "Carve as you need to. Weigh the meat that you serve, and any bone, string or dry ends.",
      "At the end of service, drain and weigh whatever is left.",
    ]
  }
}

// What some earlier owner of the book has pencilled at the foot of the page.
pub table pencilled(stage: Stage) -> Str {
  :weigh => "You paid for the blood in the bag, too."
  :trim  => "Trim it as you would on a busy morning, not as if someone were watching."
  :roast => "Try the next one lower and slower, and compare."
  :rest  => "Leave it alone. Yes, you."
  :hold  => "No picking at the end slice. It all counts."
}

// A joint's name, for where nothing beside it says whether it's the practice joint.
pub fn marked_name(name: Str, pace: Pace) -> Text {
  if pace == :practice { "{name} (practice)" } else { name }
}

// A finished wait, as its own page and the yield sheet both give it.
pub fn wait_text(weighed: Weighing) -> Text? {
  // A real joint's wait is given as the time that it took, whatever its timer was set for.
  claim if weighed.timer is some(timed) and timed.pace == :real {
    took = weighed.at - timed.started
    result is some(words)
      and if took < 1m {
        words.starts_with("under a minute in all")
      } else {
        words.starts_with("{minutes_text(took / 1m)} in all")
      }
  }

  // Whatever the clock did, it's never cut short by more than its timer's minutes.
  claim if weighed.timer is some(timed) and timed.minutes > 0 and weighed.was_cut_short() {
    short_by = min(timed.left(weighed.at), 1m * timed.minutes)
    result is some(words) and words.ends_with(", cut short by {duration_text(short_by)}")
  }

  wait = try weighed.timer
  minutes = wait.waited(weighed.at) / 1m
  in_all = if minutes == 0 { "under a minute" } else { minutes_text(minutes) }
  length = "{in_all} in all, on a timer of {minutes_text(wait.minutes)}"
  if weighed.was_cut_short() {
    "{length}, cut short by {duration_text(wait.shortfall(weighed.at))}"
  } else {
    length
  }
}
