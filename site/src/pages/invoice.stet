import widgets/toasts
import ../kitchen
import ../parts/field { Field, Query }
import ../rules/book { Entry }
import ../rules/measures { Portion, Price, plain_pounds, read_portion, read_price }
import ../rules/pricing { Terms }
import ./draft { query_for }

pub data Invoice { name: Text, paid: Price, portion: Portion }

pub const portion_query = Query {
  field: "portion",
  words: "A portion is from 50 to 1000 whole grams.",
}

const price_query = Query {
  field: "paid",
  words: "Write the price in pounds, such as 64.50, up to 10000.",
}

const unnamed = "Joint of beef"

pub view InvoicePage(entry: Entry) {
  live written = Invoice { name: entry.name, paid: entry.joint.paid, portion: entry.terms.portion }
  var objection: Query? = none

  fn correct(invoice: Invoice) {
    kitchen.correct_invoice(entry.id, invoice.name, invoice.paid, invoice.portion) catch refusal {
      @objection = query_for(refusal, field: "paid")
      return
    }

    @objection = none
    toasts.show("Corrected.", kind: :success)
  }

  <header>
    <p class="kicker">"From the butcher"</p>
    <h2 class="chapter">"The invoice"</h2>
  </header>
  <p>
    "Correct any of these, and every figure will follow. Your weights and the timer stay as they are."
  </p>
  <InvoiceForm
    key={@written}
    written={@written}
    button="Correct it"
    objection={@objection}
    on.save={correct(value)}
  />
}

// `objection` is a query that comes from outside the form, after it has been sent.
pub view InvoiceForm(written: Invoice?, button: Str, objection: Query? = none, on.save: Invoice) {
  var name = written?.name else ""
  var paid = written.map(it => plain_pounds(it.paid)) else ""
  var portion = "{written?.portion else Terms {}.portion}"
  var query: Query? = none

  fn read() -> Invoice {
    Invoice {
      name: if @name.is_blank() { unnamed } else { @name.trim() },
      paid: read_price(@paid) else fail price_query,
      portion: read_portion(@portion) else fail portion_query,
    }
  }

  fn submit() {
    invoice = read() catch asked {
      Window.focus(asked.field)
      @query = asked
      return
    }

    @query = none
    on.save(invoice)
  }

  <form on.submit={submit()}>
    <Field
      id="name"
      label="The joint"
      text={edit @name}
      is_number={false}
      placeholder="Topside, sirloin, rib…"
      maxlength="60"
    />
    <div class="pair">
      <Field
        id="paid"
        label="Invoice price"
        text={edit @paid}
        query={if @query is none { objection } else { @query }}
        before="£"
        hint="For the whole joint."
      />
      <Field
        id="portion"
        label="One portion"
        text={edit @portion}
        query={@query}
        after="g"
        hint="Carved, on the plate."
      />
    </div>
    <footer><button class="primary">{button}</button></footer>
  </form>
}
