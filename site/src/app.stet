import widgets/dialog
import widgets/toasts
import ./bell
import ./device { Device, RealDevice }
import ./kitchen
import ./pages/cover { Cover }
import ./pages/reminders { Reminders }
import ./pages/spread { Spread }
import ./rules/book { Book }

with Device = RealDevice {}

claim before kitchen.tear_out(_) { dialog.confirm returned true }
claim never uses Book.remove except [kitchen.tear_out]

view Page() {
  <main class="light" on.pointerup={bell.get_ready()} on.keydown={bell.get_ready()}>
    <Reminders/>
    if kitchen.open_entry is some(entry) {
      <Spread key={(entry.id, entry.joint.weighings.size)} entry={entry}/>
    } else {
      <Cover/>
    }
    <dialog.ConfirmDialog/>
    <toasts.ToastList/>
  </main>
}
