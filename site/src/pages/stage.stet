import ../rules/book { Entry }
import ../rules/joint { Stage }
import ./draft { Draft }
import ./recipe
import ./waiting { Countdown, TimerForm }
import ./weighing { WeighingForm }

pub view StagePage(entry: Entry, stage: Stage, edit typed: Draft) {
  <header>
    <p class="kicker">"The {recipe.ordinal(stage)} weighing"</p>
    <h2 class="chapter">{recipe.heading(stage)}</h2>
  </header>
  <ol class="method">
    for step in recipe.method(stage) { <li>{step}</li> }
  </ol>
  if stage.has_wait() and entry.joint.timer is none {
    <TimerForm id={entry.id} stage={stage} typed={edit @typed.minutes}/>
  } else {
    if entry.joint.timer is some(wait) { <Countdown id={entry.id} wait={wait}/> }
    <WeighingForm entry={entry} stage={stage} typed={edit @typed}/>
  }
}
