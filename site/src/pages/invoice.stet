import json { Json }
import storage
import ../kitchen
import ../parts/field { Field, Query }
import ../rules/book { Entry }
import ../rules/measures {
  Portion, Price, Tray, plain_kilos, plain_pounds, read_portion, read_price, read_tray, tie,
}
import ../rules/pricing { Terms }
import ./correction { NotYetCorrected, correction }
import ./draft { query_for }
import ./stale_query { DropStaleQuery }

data Invoice { name: Text, paid: Price, portion: Portion, tray: Tray }

// An invoice as it's typed.
pub data InvoiceDraft { name: Text, paid: Text, portion: Text, tray: Text = "" }
pub InvoiceDraft is Json

const blank = InvoiceDraft { name: "", paid: "", portion: "{Terms {}.portion}" }

pub fn InvoiceDraft.of(entry: Entry) -> InvoiceDraft {
  InvoiceDraft {
    name: entry.name,
    paid: plain_pounds(entry.joint.paid),
    portion: "{entry.terms.portion}",
    tray: if entry.joint.tray == 0 { "" } else { plain_kilos(entry.joint.tray) },
  }
}

pub const portion_query = Query {
  field: "portion",
  words: "A portion is from 50 to 1000{tie}whole{tie}grams.",
}

const price_query = Query {
  field: "paid",
  words: "Write the price in pounds, such as 64.50, up to 10000.",
}

const tray_query = Query {
  field: "tray",
  words: "Write the tray’s weight in kilograms, such as 0.800, up to 10, or leave it blank.",
}

const unnamed = "Joint of beef"

fn InvoiceDraft.read(self) -> Invoice {
  Invoice {
    name: if @name.is_blank() { unnamed } else { @name.trim() },
    paid: read_price(@paid) else fail price_query,
    portion: read_portion(@portion) else fail portion_query,
    tray: read_tray(@tray) else fail tray_query,
  }
}

// What's typed is kept in the tab's storage until its test begins.
pub view NewInvoice() {
  live kept = storage.slot("new-invoice", blank, area: :session, shows_notice: false)
  var typed = @kept.value

  task keep_typed {
    restart on @typed

    @kept.set(@typed)
  }

  fn begin(invoice: Invoice) {
    kitchen.begin(invoice.name, invoice.paid, invoice.portion, invoice.tray)
    @kept.set(blank)
  }

  <InvoiceForm typed={edit @typed} button="Begin the test" on.save={begin(value)}/>
}

// This has to be given a new key whenever the invoice changes.
pub view InvoicePage(entry: Entry) {
  var typed = InvoiceDraft.of(entry)
  live differs = (@typed.read() != InvoiceDraft.of(entry).read()) catch _ { true }
  live pending = correction("Invoice", @differs)
  var objection: Query? = none

  fn correct(invoice: Invoice) {
    kitchen.correct_invoice(
      entry.id, invoice.name, invoice.paid, invoice.portion, invoice.tray,
    ) catch refusal {
      @objection = query_for(:invoice(invoice.paid, invoice.tray), refusal)
      return
    }

    @objection = none
    @pending.confirm()
  }

  <header>
    <p class="kicker">"From the butcher"</p>
    <h2 class="chapter">"The invoice"</h2>
  </header>
  <p>
    "Correct any of these, and every figure will follow. Your readings and the timer stay as they are."
  </p>
  <DropStaleQuery joint={entry.joint} query={edit @objection}/>
  <InvoiceForm
    typed={edit @typed}
    button="Correct it"
    offers_tray={entry.joint.pace == :real}
    objection={@objection}
    differs={@differs}
    on.save={correct(value)}
  />
}

// `objection` is a query that comes from outside the form, after it has been sent.
view InvoiceForm(
  edit typed: InvoiceDraft,
  button: Str,
  offers_tray: Bool = true,
  objection: Query? = none,
  differs: Bool = false,
  on.save: Invoice,
) {
  var query: Query? = none
  live query_or_objection = if @query is none { objection } else { @query }

  fn submit() {
    invoice = @typed.read() catch asked {
      Window.focus(asked.field)
      @query = asked
      return
    }

    @query = none
    on.save(invoice)
  }

  <form on.submit={submit()}>
    <Field
      id="name"
      label="The joint"
      text={edit @typed.name}
      is_number={false}
      placeholder="Topside, sirloin, rib…"
      maxlength="60"
    />
    <div class="pair">
      <Field
        id="paid"
        label="Invoice price"
        text={edit @typed.paid}
        query={@query_or_objection}
        before="£"
        hint="For the whole joint."
      />
      <Field
        id="portion"
        label="One portion"
        text={edit @typed.portion}
        query={@query}
        after="g"
        hint="Carved, on the plate."
      />
    </div>
    if offers_tray {
      <Field
        id="tray"
        label="Tray"
        text={edit @typed.tray}
        query={@query_or_objection}
        after="kg"
        hint="Its own weight, if you’ll weigh the joint in it. Or leave it blank."
      />
    }
    <footer>
      <button class="primary">{button}</button>
      <NotYetCorrected differs={differs}/>
    </footer>
  </form>
}
