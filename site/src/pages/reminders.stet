// No timer is out of sight, whichever page is open.
import ../kitchen
import ../rules/book { Entry }
import ../rules/joint { Joint }
import ../rules/measures { countdown_text }
import ./recipe

const book_title = "The Roast Yield Test"

// A ribbon for each unfinished joint but the open one, and the next bell in the tab's title.
pub view Reminders() {
  live others =
    kitchen.entries.filter(it => not it.joint.is_finished() and it.id != kitchen.open_entry?.id)

  <title>{tab_title(kitchen.entries, kitchen.now)}</title>
  if not @others.is_empty() {
    <nav class="ribbons screen-only" aria-label="Joints under way">
      for entry in @others {
        <Ribbon
          label={recipe.marked_name(entry.name, entry.joint.pace)}
          joint={entry.joint}
          on.follow={kitchen.open(entry.id)}
        />
      }
    </nav>
  }
}

pub view Ribbon(label: Str, joint: Joint, on.follow) {
  <button
    class="ribbon"
    class.due={joint.timer?.is_running(kitchen.now) == false}
    on.click={on.follow()}
  >
    <em>{label}</em>" "<span>{progress(joint, kitchen.now)}</span>
  </button>
}

fn progress(joint: Joint, now: Moment) -> Text {
  stage = recipe.title(joint.stage() else return "Costing")
  wait = joint.timer else return stage
  if wait.is_running(now) {
    "{stage}: {countdown_text(wait.left(now))}"
  } else {
    "{stage}: time’s up"
  }
}

fn tab_title(entries: [Entry], now: Moment) -> Text {
  timed = entries.filter(it => it.joint.timer?.pace == :real)
  soonest = timed.min_by(it => it.joint.timer?.due else now) else return book_title
  "{progress(soonest.joint, now)} · {book_title}"
}
