// The chef's book, which holds every joint that she has tested or is testing.
import json { Json }
import ./joint { Joint }
import ./pricing { Terms }

pub data Entry { key id: Int, name: Text, begun: Moment, joint: Joint, terms: Terms }

// Other files can read the list, but only the functions here can change it.
pub type Book { pub readonly entries: List<Entry> = [], pub readonly last_id: Int = 0 }
  // A joint leaves the book only by being torn out.
  claim every method except [remove] {
    every i, entry in old @entries { @entries.get(i)?.id == entry.id }
  }

pub Entry is Json
pub Book is Json

pub fn Book.new() -> Book { Book {} }

// An id is never used twice, so a tab that's out of date can't write in another joint's pages.
pub fn Book.add(edit self, name: Str, take joint: Joint, terms: Terms, now: Moment) -> Int {
  claim @entries == old @entries + [Entry { id: result, name, begun: now, joint: old joint, terms }]
  claim result > old @last_id and @last_id == result

  @last_id += 1
  @entries.push(Entry { id: @last_id, name, begun: now, joint, terms })
  @last_id
}

pub fn Book.find(self, id: Int) -> Entry? {
  claim (result is none) == (every entry in @entries { entry.id != id })
  claim if result is some(found) { found.id == id and @entries.has(found) }

  @entries.first_where(entry => entry.id == id)
}

pub fn Book.change<E>(edit self, id: Int, make_change: fn(edit Entry) fails E) fails E {
  // Whatever the change is, it reaches no other joint.
  claim @entries.size == old @entries.size and @last_id == old @last_id
  claim every i, entry in old @entries { entry.id == id or @entries[i] == entry }

  // No change gets round a Joint's own claims by putting another in its place.
  claim every i, before in old @entries {
    after = @entries[i].joint
    after.pace == before.joint.pace
      and after.weighings.size >= before.joint.weighings.size
      and (after.is_provisional() or not before.joint.is_provisional())
  }

  position = @entries.find_where(entry => entry.id == id) else return
  make_change(edit @entries[position])
}

pub fn Book.remove(edit self, id: Int) {
  claim @find(id) is none and @last_id == old @last_id
  claim every entry in old @entries { entry.id == id or @entries.has(entry) }
  claim @entries == old @entries.filter(entry => entry.id != id)

  @entries.retain(entry => entry.id != id)
}
