// A half-filled form is kept in the tab's storage, so that it's still there when she comes back
// from another page or joint, or reloads. Tabs that are open have these keys, so they can't change.
import json { Json }
import storage
import ../rules/book { Entry }

pub const invoice_key = "new-invoice"

pub fn stage_key(entry: Entry) -> Text { "draft/{joint_key(entry)}/{entry.joint.weighings.size}" }
pub fn carving_key(entry: Entry) -> Text { "carving/{joint_key(entry)}" }

// A book that couldn't be read starts its ids again, so the id alone won't do.
fn joint_key(entry: Entry) -> Text { "{entry.id}/{entry.begun}" }

// `key` is read once. A form can't edit a helper's var, so the draft is its owner's, and
// `on.restore` hands back the one that was kept, before the form is first drawn.
pub helper kept_draft<T: Json + Copy + Owned + Equal>(key: Str, typed: T, on.restore: T) {
  live slot = storage.slot(key, typed, area: :session, shows_notice: false)

  task restore {
    if @slot.found is some(draft) { on.restore(draft) }
  }

  task keep {
    restart on typed

    @slot.set(typed)
  }
}
