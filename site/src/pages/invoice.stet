import json { Json }
import storage
import ../kitchen
import ../parts/field { Field, Query }
import ../rules/book { Entry }
import ../rules/measures {
  Portion, Price, Tray, plain_kilos, plain_pounds, read_portion, read_price, read_tray, tie,
}
import ../rules/pricing { Terms }
import ./kept_drafts { invoice_key, kept_draft }
import ./querying { Refused, querying }
import ./unsent { NotYetCorrected, unsent_correction }

data Invoice { name: Text, paid: Price, portion: Portion, tray: Tray }

// An invoice as it's typed.
pub data InvoiceDraft { name: Text, paid: Text, portion: Text, tray: Text = "" }
pub InvoiceDraft is Json

const blank = InvoiceDraft { name: "", paid: "", portion: "{Terms {}.portion}" }

pub fn InvoiceDraft.of(entry: Entry) -> InvoiceDraft {
  InvoiceDraft {
    name: entry.name,
    paid: plain_pounds(entry.joint.paid),
    portion: "{entry.terms.portion}",
    tray: if entry.joint.tray == 0 { "" } else { plain_kilos(entry.joint.tray) },
  }
}

pub const portion_query = Query {
  field: "portion",
  words: "A portion is from 50 to 1000{tie}whole{tie}grams.",
}

const price_query = Query {
  field: "paid",
  words: "Write the price in pounds, such as 64.50, up to 10000.",
}

const tray_query = Query {
  field: "tray",
  words: "Write the tray’s weight in kilograms, such as 0.800, up to 10, or leave it blank.",
}

const unnamed = "Joint of beef"

fn InvoiceDraft.read(self) -> Invoice {
  Invoice {
    name: if @name.is_blank() { unnamed } else { @name.trim() },
    paid: read_price(@paid) else fail price_query,
    portion: read_portion(@portion) else fail portion_query,
    tray: read_tray(@tray) else fail tray_query,
  }
}

// This empties the kept draft once its test begins, as its form is then gone and can't. Since it's
// given the key as a constant, `stet check` also refuses any change to that key.
live next_invoice = storage.slot(invoice_key, blank, area: :session, shows_notice: false)

pub view NewInvoice() {
  var typed = blank
  live _kept = kept_draft(invoice_key, @typed, on.restore: @typed = value)
  live form = querying()

  fn begin() {
    invoice = @typed.read()
    kitchen.begin(invoice.name, invoice.paid, invoice.portion, invoice.tray)
    @next_invoice.set(blank)
  }

  <InvoiceForm
    typed={edit @typed}
    button="Begin the test"
    query={@form.query}
    on.submit={@form.send(begin)}
  />
}

// This has to be given a new key whenever the invoice changes.
pub view InvoicePage(entry: Entry) {
  var typed = InvoiceDraft.of(entry)
  live differs = (@typed.read() != InvoiceDraft.of(entry).read()) catch _ { true }
  live correction = unsent_correction("Invoice", @differs)
  live form = querying()

  fn correct() {
    Invoice { name, paid, portion, tray } = @typed.read()
    kitchen.correct_invoice(entry.id, name, paid, portion, tray) catch refusal {
      field = if refusal is :trimmings_dearer_than_joint { "paid" } else { "tray" }
      fail Refused { attempt: :invoice(paid, tray), refusal, field, takes_focus: false }
    }

    @correction.mark_sent()
  }

  <header>
    <p class="kicker">"From the butcher"</p>
    <h2 class="chapter">"The invoice"</h2>
  </header>
  <p>
    "Correct any of these, and every figure will follow. Your readings and the timer stay as they are."
  </p>
  <InvoiceForm
    typed={edit @typed}
    button="Correct it"
    offers_tray={entry.joint.pace == :real}
    query={@form.query}
    differs={@differs}
    on.submit={@form.send(correct)}
  />
}

view InvoiceForm(
  edit typed: InvoiceDraft,
  button: Str,
  query: Query?,
  offers_tray: Bool = true,
  differs: Bool = false,
  on.submit,
) {
  <form on.submit={on.submit()}>
    <Field
      id="name"
      label="The joint"
      text={edit @typed.name}
      is_number={false}
      placeholder="Topside, sirloin, rib…"
      maxlength="60"
    />
    <div class="pair">
      <Field
        id="paid"
        label="Invoice price"
        text={edit @typed.paid}
        query={query}
        before="£"
        hint="For the whole joint."
      />
      <Field
        id="portion"
        label="One portion"
        text={edit @typed.portion}
        query={query}
        after="g"
        hint="Carved, on the plate."
      />
    </div>
    if offers_tray {
      <Field
        id="tray"
        label="Tray"
        text={edit @typed.tray}
        query={query}
        after="kg"
        hint="Its own weight, if you’ll weigh the joint in it. Or leave it blank."
      />
    }
    <footer>
      <button class="primary">{button}</button>
      <NotYetCorrected differs={differs}/>
    </footer>
  </form>
}
