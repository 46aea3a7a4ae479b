import ../kitchen
import ../parts/dial { Dial }
import ../parts/field { Field, Query }
import ../rules/joint { Stage }
import ../rules/measures { countdown_text, minutes_text, read_minutes }
import ../rules/timer { Timer }
import ./querying { querying }

const extra_minutes = 10

const minutes_query = Query {
  field: "minutes",
  words: "Write the wait in whole minutes, from 1 to 1440.",
}

pub view TimerForm(id: Int, stage: Stage, edit typed: Text) {
  live form = querying()

  fn start() {
    minutes = read_minutes(@typed) else fail minutes_query
    kitchen.start_timer(id, stage, minutes)
  }

  <form on.submit={@form.send(start)}>
    <Field
      id="minutes"
      label="Set the timer for"
      text={edit @typed}
      query={@form.query}
      after="minutes"
      hint={
        read_minutes(@typed).map(it => "That’s {minutes_text(it)}. You can add more as it runs.")
          else "Choose the least it could need. You can add more as it runs."
      }
    />
    <footer><button class="primary">"Start the timer"</button></footer>
  </form>
}

pub view Countdown(id: Int, stage: Stage, wait: Timer) {
  <div class="countdown" tabindex="-1" autofocus>
    <Dial share_left={wait.share_left(kitchen.now)}/>
    <div>
      <p class="digits" role="timer">{countdown_text(wait.left(kitchen.now))}</p>
      <p class="state" role="status">
        if wait.is_running(kitchen.now) {
          "left of {minutes_text(wait.minutes)}"
        } else {
          <strong>"Time’s up. Weigh it when you’re ready."</strong>
        }
      </p>
    </div>
    // These go under the dial, the newest last, so that a press slides no other under her finger.
    <div class="row">
      <button class="link" on.click={kitchen.extend_timer(id, stage, extra_minutes)}>
        "Add {extra_minutes} minutes"
      </button>
      if wait.can_take_back(kitchen.now) {
        <button class="link" on.click={kitchen.take_back_timer(id, stage)}>"Set it again"</button>
      }
      if wait.can_undo_extension(kitchen.now) {
        <button class="link" on.click={kitchen.undo_extension(id, stage)}>
          "Take {extra_minutes} minutes off"
        </button>
      }
    </div>
  </div>
}
