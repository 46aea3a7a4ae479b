// The page's state: the book, which is saved in the browser, and the joint that's open in this tab.
import storage
import ./rules/book { Book }
import ./rules/joint { Joint, Reading }
import ./rules/measures { Portion, Price }
import ./rules/pricing { Terms }

const no_joint = 0

// A test takes hours and can't be repeated, so it's kept where it outlasts a browser's crash.
live saved = storage.slot("book", Book {}, area: :unsent)
live bookmark = storage.slot("open-joint", no_joint, area: :session)

pub live open_entry = @saved.value.find(@bookmark.value)

pub fn open(id: Int) { @bookmark.set(id) }
pub fn close() { @bookmark.set(no_joint) }

pub fn begin(name: Str, paid: Price, portion: Portion) {
  now = Clock.now()
  open(@saved.change(it => it.add(name, Joint(paid, :real), Terms { portion }, now)))
}

pub fn weigh(id: Int, reading: Reading) {
  now = Clock.now()
  @saved.change(it => it.change(id, entry => entry.joint.weigh(reading, now)))
}
