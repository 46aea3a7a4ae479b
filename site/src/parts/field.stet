// A line to write on, with room under it for a query about what was written.

// `field` is the id of the field that's at fault.
pub data Query { field: Text, words: Text }

pub view Field(
  id: HtmlName,
  label: Str,
  edit text: Text,
  query: Query? = none,
  before: Str = "",
  after: Str = "",
  hint: Str = "",
  is_number: Bool = true,
  ...input,
) {
  live words = if query is some(asked) and asked.field == "{id}" { asked.words } else { "" }

  <div class="field">
    <label for={id}>{label}</label>
    <div class="ruled">
      if not before.is_empty() { <span>{before}</span> }
      <input
        id={id}
        value={edit @text}
        inputmode={if is_number { "decimal" } else { "text" }}
        autocomplete="off"
        aria-invalid={not @words.is_empty()}
        aria-describedby="{id}-unit {id}-hint"
        ...
      />
      <span id="{id}-unit">{after}</span>
    </div>
    <small id="{id}-hint">{hint}</small>
    if not @words.is_empty() { <p class="query" role="alert">{@words}</p> }
  </div>
}
