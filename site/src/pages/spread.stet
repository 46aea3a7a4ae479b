// The book, open at one joint.
import widgets/tabs
import ../kitchen
import ../rules/book { Entry }
import ../rules/joint { Stage }
import ../rules/outcome { Outcome }
import ./figure { Figure }
import ./invoice { InvoiceDraft, InvoicePage }
import ./kept_drafts { kept_draft, stage_key }
import ./reminders { Ribbon }
import ./stage { StagePage }
import ./stage_draft { StageDraft }
import ./verdict { CostingPage }
import ./yield_sheet { YieldSheet }
import ./recipe

type Leaf = invoice | stage(Stage) | costing

const leaves: List<Leaf> = [Leaf.invoice] + Stage.all.map(it => Leaf.stage(it)) + [Leaf.costing]

fn Leaf.title(self) -> Text {
  match self {
    :invoice => "Invoice"
    :stage(which) => recipe.title(which)
    :costing => "Costing"
  }
}

// This has to be given a new key at each stage.
pub view Spread(entry: Entry) {
  live latest = entry.joint.stage().map(it => Leaf.stage(it)) else Leaf.costing
  live unreached =
    List.filled_by(leaves.size, i => i).filter(i => i > entry.joint.weighings.size + 1)
  live outcome = Outcome.of(entry.joint, entry.terms)
  var shown = @latest
  var typed = StageDraft.fresh(entry.joint)
  live _kept = kept_draft(stage_key(entry), @typed, on.restore: @typed = value)

  <header id="running-head" class="running-head" on.mount={Window.scroll_into_view("running-head")}>
    <tabs.Tabs
      id="leaves"
      class="thumb-index screen-only"
      aria-label="Pages"
      items={leaves}
      selected={@shown}
      disabled={@unreached}
      on.select={@shown = value}
    >
      view label(leaf) { {leaf.title()} }
    </tabs.Tabs>
    <h1>{entry.name}</h1>
    if entry.joint.pace == :practice { <strong class="practice-mark">"Practice joint"</strong> }
    <button class="link screen-only" on.click={kitchen.close()}>"Title page"</button>
  </header>
  <div class="book">
    <tabs.Panel id="leaves" class="leaf left" autofocus>
      match @shown {
        :invoice => <InvoicePage key={InvoiceDraft.of(entry)} entry={entry}/>
        :stage(which) => <StagePage key={which} entry={entry} stage={which} typed={edit @typed}/>
        :costing => if @outcome is some(outcome) { <CostingPage entry={entry} outcome={outcome}/> }
      }
      if @shown != @latest {
        <Ribbon label="Back to your place" joint={entry.joint} on.follow={@shown = @latest}/>
      }
    </tabs.Panel>
    <section class="leaf right"><Figure entry={entry}/></section>
  </div>
  if @shown == :costing and @outcome is some(outcome) {
    <YieldSheet entry={entry} outcome={outcome}/>
  }
}
