// The chef's book, which holds every joint that she has tested or is testing.
import json { Json }
import ./joint { Joint }
import ./pricing { Terms }

pub data Entry { key id: Int, name: Text, begun: Moment, joint: Joint, terms: Terms }
pub data Book { entries: List<Entry> = [], last_id: Int = 0 }

pub Entry is Json
pub Book is Json

// An id is never used twice, so a tab that's out of date can't write in another joint's pages.
pub fn Book.add(edit self, name: Str, take joint: Joint, terms: Terms, now: Moment) -> Int {
  // There's one practice joint at most.
  if joint.pace == :practice { @entries.retain(entry => entry.joint.pace == :real) }
  @last_id += 1
  @entries.push(Entry { id: @last_id, name, begun: now, joint, terms })
  @last_id
}

pub fn Book.find(self, id: Int) -> Entry? { @entries.first_where(entry => entry.id == id) }

pub fn Book.change<E>(edit self, id: Int, make_change: fn(edit Entry) fails E) fails E {
  position = @entries.find_where(entry => entry.id == id) else return
  make_change(edit @entries[position])
}
