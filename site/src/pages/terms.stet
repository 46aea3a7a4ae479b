// The terms that the menu price depends on, which she can try different values for.
import ../kitchen
import ../parts/field { Field, Query }
import ../rules/measures {
  Margin, plain_pounds, read_margin, read_pence, read_portion, read_price, read_vat,
}
import ../rules/pricing { Term, Terms }
import ./invoice { portion_query }

pub view TermsFields(id: Int, terms: Terms) {
  <div class="pair">
    // This isn't a slider, which would take its value from a finger that's only scrolling.
    <TermField
      entry_id={id}
      id="margin"
      label="Target margin"
      after="%"
      saved="{terms.margin}"
      parse={margin_term}
      advice="Write a whole number, from 0 to 95."
    />
    <div class="steps screen-only">
      <MarginStep id={id} to={Margin.of(terms.margin - 1)} sign="−" label="Lower the margin"/>
      <MarginStep id={id} to={Margin.of(terms.margin + 1)} sign="+" label="Raise the margin"/>
    </div>
    <TermField
      entry_id={id}
      id="portion"
      label="One portion"
      after="g"
      saved="{terms.portion}"
      parse={portion_term}
      advice={portion_query.words}
    />
    <TermField
      entry_id={id}
      id="sides"
      label="Rest of the plate"
      before="£"
      saved={plain_pounds(terms.sides)}
      parse={sides_term}
      advice="Write pounds a plate, such as 1.20."
    />
    <TermField
      entry_id={id}
      id="vat"
      label="VAT"
      after="%"
      saved="{terms.vat}"
      parse={vat_term}
      advice="Write a whole number, from 0 to 30."
    />
    <TermField
      entry_id={id}
      id="charged"
      label="You charge now"
      before="£"
      saved={terms.charged.map(it => plain_pounds(it)) else ""}
      parse={charged_term}
      advice="Write pounds, such as 17.50."
    />
  </div>
}

view MarginStep(id: Int, to: Margin?, sign: Str, label: Str) {
  <button
    class="outlined"
    aria-label={label}
    disabled={to is none}
    on.click={if to is some(margin) { kitchen.set_term(id, :margin(margin)) }}
  >
    {sign}
  </button>
}

// A term is saved when she leaves its field or presses Enter, so half a number is never priced.
view TermField(
  entry_id: Int,
  id: HtmlName,
  label: Str,
  saved: Text,
  parse: fn(Str) -> Term?,
  advice: Str,
  before: Str = "",
  after: Str = "",
) {
  var typed = saved
  var query: Query? = none

  task follow_saved {
    restart on saved

    @typed = saved
    @query = none
  }

  fn save() {
    term = parse(@typed) else {
      @query = Query { field: "{id}", words: advice }
      return
    }

    @query = none
    kitchen.set_term(entry_id, term)
  }

  <Field
    id={id}
    label={label}
    text={edit @typed}
    query={@query}
    before={before}
    after={after}
    on.change={save()}
  />
}

fn margin_term(typed: Str) -> Term? { Term.margin(try read_margin(typed)) }
fn portion_term(typed: Str) -> Term? { Term.portion(try read_portion(typed)) }
fn vat_term(typed: Str) -> Term? { Term.vat(try read_vat(typed)) }

fn sides_term(typed: Str) -> Term? {
  if typed.is_blank() { Term.sides(0) } else { Term.sides(try read_pence(typed)) }
}

fn charged_term(typed: Str) -> Term? {
  if typed.is_blank() { Term.charged(none) } else { Term.charged(try read_price(typed)) }
}
