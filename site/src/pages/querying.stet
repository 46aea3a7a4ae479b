// How a form sends its entry, shows a query about it, and takes that query away again.
import ../kitchen
import ../parts/field { Query }
import ../rules/attempt { Attempt }
import ../rules/joint { Refusal }
import ./refusal_words { explain }

// An entry that could be read, but that the joint wouldn't take. `field` is where it's queried.
pub data Refused { attempt: Attempt, refusal: Refusal, field: Text, takes_focus: Bool = true }

// What a query is about, which decides when it stops being true.
type Cause = typing | hold_up | refused(Attempt)

// A form's one query. While there's a `hold_up`, the form gives that in place of sending anything.
pub helper querying(hold_up: Query? = none) {
  pub var query: Query? = none
  var cause = Cause.typing

  // This isn't a parameter, since sending may bring in another tab's work, and a handler keeps the
  // parameters that it began with.
  live joint = kitchen.open_entry?.joint

  // `enter` fails with a Query if what's typed can't be read.
  pub fn send(enter: fn() fails Query | Refused) {
    @query = none
    if hold_up is some(asked) { return ask(asked, :hold_up) }

    await enter() catch failure {
      match failure {
        Query(asked) => ask(asked, :typing)
        Refused(refused) => ask_about(refused)
      }
    }
  }

  pub fn clear() { @query = none }

  fn ask(asked: Query, cause: Cause, takes_focus: Bool = true) {
    (@query, @cause) = (asked, cause)
    if takes_focus { Window.focus(asked.field) }
  }

  fn ask_about(refused: Refused) {
    Refused { attempt, refusal, field, takes_focus } = refused
    words = explain(refusal, attempt, @joint else panic("only an open joint refuses an entry"))
    ask(Query { field, words }, :refused(attempt), takes_focus: takes_focus)
  }

  task drop_stale_query {
    restart on @joint, hold_up

    if @query is some(asked) and not is_still_true(asked) { @query = none }
  }

  fn is_still_true(asked: Query) -> Bool {
    match @cause {
      :typing => true
      :hold_up => hold_up == asked
      :refused(attempt) => @joint is some(now)
        and attempt.refusal(now).map(it => explain(it, attempt, now)) == asked.words
    }
  }
}
