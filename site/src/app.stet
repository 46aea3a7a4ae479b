import widgets/dialog
import widgets/toasts
import ./kitchen
import ./pages/cover { Cover }
import ./pages/spread { Spread }

claim before kitchen.tear_out(_) { dialog.confirm returned true }

view Page() {
  <main class="light">
    if kitchen.open_entry is some(entry) {
      <Spread key={(entry.id, entry.joint.weighings.size)} entry={entry}/>
    } else {
      <Cover/>
    }
    <dialog.ConfirmDialog/>
    <toasts.ToastList/>
  </main>
}
