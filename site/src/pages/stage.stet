import locale
import ../kitchen
import ../parts/practice_scale { PracticeScale }
import ../rules/book { Entry }
import ../rules/joint { Reading, Stage, Weighing }
import ../rules/practice
import ./carving_form { CarvingDraft }
import ./carvings { Carvings }
import ./kept_drafts { carving_key, kept_draft }
import ./recipe
import ./stage_draft { StageDraft }
import ./waiting { Countdown, TimerForm }
import ./weighing { WeighingForm }

pub view StagePage(entry: Entry, stage: Stage, edit typed: StageDraft) {
  live needs_timer = entry.joint.stage() == stage and stage.has_wait() and entry.joint.timer is none
  var carving = CarvingDraft {}
  live _kept = kept_draft(carving_key(entry), @carving, on.restore: @carving = value)

  <header>
    <p class="kicker">"The {recipe.ordinal(stage)} weighing"</p>
    <h2 class="chapter">{recipe.heading(stage)}</h2>
  </header>
  <ol class="method">
    for step in recipe.method(stage, entry.joint.pace) { <li>{step}</li> }
  </ol>
  if entry.joint.stage() == stage and entry.joint.timer is some(wait) {
    <Countdown id={entry.id} stage={stage} wait={wait}/>
  } else if @needs_timer {
    <TimerForm id={entry.id} stage={stage} typed={edit @typed.minutes}/>
  }
  if stage == :hold { <Carvings entry={entry} typed={edit @carving}/> }
  if entry.joint.weighing(stage) is some(weighed) and entry.joint.reading(stage) is some(entered) {
    <FinishedStage key={entered} entry={entry} entered={entered} weighed={weighed}/>
  } else if not @needs_timer {
    if entry.joint.pace == :practice
        and practice.scale_reading(entry.joint, kitchen.now) is some(shown) {
      <PracticeScale reading={shown} on.use={@typed = StageDraft.of(shown)}/>
    }
    <WeighingForm
      entry={entry}
      stage={stage}
      typed={edit @typed}
      has_unadded_carving={stage == :hold and not @carving.is_blank()}
    />
  }
  <p class="pencilled">{recipe.pencilled(stage)}</p>
}

view FinishedStage(entry: Entry, entered: Reading, weighed: Weighing) {
  var typed = StageDraft.of(entered)

  <p class="jotting">
    "Weighed at {locale.moment_time(weighed.at)}."
    if recipe.wait_text(weighed) is some(length) { " The wait was {length}." }
  </p>
  <WeighingForm entry={entry} stage={entered.stage} typed={edit @typed}/>
}
