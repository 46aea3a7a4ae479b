import widgets/dialog
import ./kitchen
import ./pages/cover { Cover }
import ./pages/spread { Spread }

view Page() {
  <main class="light">
    if kitchen.open_entry is some(entry) {
      <Spread key={entry.id} entry={entry}/>
    } else {
      <Cover/>
    }
    <dialog.ConfirmDialog/>
  </main>
}
