import widgets/dialog
import widgets/toasts
import ./bell
import ./device { Device, RealDevice }
import ./kitchen
import ./pages/cover { Cover }
import ./pages/reminders { Reminders }
import ./pages/spread { Spread }
import ./pages/weighing
import ./rules/book { Book }
import ./rules/joint { Joint }

with Device = RealDevice {}

claim before kitchen.tear_out(_) { dialog.confirm returned true }
claim never uses Book.remove except [kitchen.tear_out]

// A weighing that comes before the bell is written down only after a yes.
// This goes by the very joint that's weighed, which may be newer than the one that was drawn.
claim before Joint.weigh(weighed, _, at) {
  dialog.confirm returned true or not (weighed.timer is some(wait) and at < wait.due)
}

view Page() {
  <main class="light" on.pointerup={bell.get_ready()} on.keydown={bell.get_ready()}>
    <Reminders/>
    if kitchen.open_entry is some(entry) {
      <Spread key={(entry.id, entry.joint.weighings.size)} entry={entry}/>
    } else {
      <Cover/>
    }
    <dialog.ConfirmDialog/>
    <toasts.ToastList/>
  </main>
}
