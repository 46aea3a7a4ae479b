// The page's state: the book, which is saved in the browser, and the joint that's open in this tab.
import router
import storage
import ./rules/book { Book }
import ./rules/carving { Cut }
import ./rules/joint { Joint, Reading, Stage }
import ./rules/measures { Minutes, Portion, Price, Tray }
import ./rules/practice
import ./rules/pricing { Term, Terms }

const no_joint = 0

// A test takes hours and can't be repeated, so it's kept where it outlasts a browser's crash.
live saved = storage.slot("book", Book(), area: :unsent)
live bookmark = storage.slot("open-joint", no_joint, area: :session)

pub live is_damaged = @saved.is_unreadable
pub live entries = @saved.value.entries
pub live open_entry = @saved.value.find(@bookmark.value)

// The time that the timers are drawn at. What's recorded always comes from the clock itself.
pub var now = Clock.now()

pub live timers = @entries.filter_map(entry => entry.joint.timer)

task keep_time {
  run while not @timers.is_empty()
  restart on @timers

  loop {
    @now = Clock.now()
    running = @timers.filter(it => it.is_running(@now))
    tick = if running.any(it => it.pace == :practice) { 70ms } else { 500ms }

    // This wakes at the bell, so that no press can slip in between its time and its ring.
    await sleep(min(tick, running.map(it => it.due - @now).min() else tick))
  }
}

// After a save has failed, this tab has the only copy of her latest entries.
task guard_unsaved_entries {
  run while @saved.has_failed

  await router.ask_before_leaving("Your latest entries aren’t saved. Leave anyway?")
}

task save_again {
  run while @saved.has_failed

  loop {
    await sleep(30s)
    @saved.change(_ => {})
  }
}

pub fn open(id: Int) { @bookmark.set(id) }
pub fn close() { @bookmark.set(no_joint) }

pub fn begin(name: Str, paid: Price, portion: Portion, tray: Tray) {
  moment = Clock.now()
  open(@saved.change(it => it.add(name, Joint(paid, :real, tray: tray), Terms { portion }, moment)))
}

pub fn begin_practice() {
  moment = Clock.now()
  sample = Joint(practice.invoice_price, :practice)
  open(@saved.change(it => it.add(practice.name, sample, practice.terms, moment)))
}

// The timer is checked on the saved joint, since another tab may have changed it.
pub fn weigh(id: Int, reading: Reading, moment: Moment) {
  @saved.change(it => it.change(id, entry => {
    entry.joint.check_wait_is_over(reading, moment)
    entry.joint.weigh(reading, moment)
  }))
}

pub fn weigh_early(id: Int, reading: Reading, moment: Moment) {
  @saved.change(it => it.change(id, entry => entry.joint.weigh(reading, moment)))
}

pub fn correct(id: Int, reading: Reading) {
  @saved.change(it => it.change(id, entry => entry.joint.correct(reading)))
}

pub fn correct_invoice(id: Int, name: Str, paid: Price, portion: Portion, tray: Tray) {
  @saved.change(it => it.change(id, entry => {
    entry.joint.correct_invoice(paid, tray)
    entry.name = name
    entry.terms.portion = portion
  }))
}

pub fn carve(id: Int, cut: Cut) {
  @saved.change(it => it.change(id, entry => entry.joint.carve(cut)))
}

pub fn correct_carving(id: Int, carving_id: Int, cut: Cut) {
  @saved.change(it => it.change(id, entry => entry.joint.correct_carving(carving_id, cut)))
}

pub fn strike_out_carving(id: Int, carving_id: Int) {
  @saved.change(it => it.change(id, entry => entry.joint.strike_out_carving(carving_id)))
}

pub fn start_timer(id: Int, stage: Stage, minutes: Minutes) {
  moment = Clock.now()
  @saved.change(it => it.change(id, entry => entry.joint.start_timer(stage, minutes, moment)))
}

pub fn extend_timer(id: Int, stage: Stage, extra: Minutes) {
  moment = Clock.now()
  @saved.change(it => it.change(id, entry => entry.joint.extend_timer(stage, extra, moment)))
}

pub fn undo_extension(id: Int, stage: Stage) {
  moment = Clock.now()
  @saved.change(it => it.change(id, entry => entry.joint.undo_extension(stage, moment)))
}

pub fn take_back_timer(id: Int, stage: Stage) {
  moment = Clock.now()
  @saved.change(it => it.change(id, entry => entry.joint.take_back_timer(stage, moment)))
}

pub fn set_term(id: Int, term: Term) {
  @saved.change(it => it.change(id, entry => entry.terms.set(term)))
}

pub fn tear_out(id: Int) { @saved.change(it => it.remove(id)) }
