import ./samples { joint_after, noon }

test "a change that's meant for a torn-out joint doesn't land in the next one" {
  var book = Book {}
  torn_out = book.add("Topside", joint_after(2), Terms {}, noon)
  book.remove(torn_out)
  next = book.add("Sirloin", joint_after(2), Terms {}, noon)
  book.change(torn_out, entry => entry.joint.correct_invoice(9000, 0))
  expect book.find(torn_out) is none and book.find(next)?.joint == joint_after(2)
  book.change(next, entry => entry.joint.correct_invoice(9000, 0))
  expect book.find(next)?.joint.paid == 9000
}

// The claims of `change` would also hold if it did nothing.
test "a change is made, wherever its joint is in two years of Sundays" {
  var book = Book(), ids = List<Int>()
  for _ in 0..104 {
    ids.push(book.add("Topside", joint_after(2), Terms {}, noon))
  }

  book.remove(ids.remove(each(0, 50, 103)))
  for id in ids {
    book.change(id, entry => entry.joint.correct_invoice(9000 + id, 0))
  }

  expect book.entries.map(entry => Int(entry.joint.paid)) == ids.map(id => 9000 + id)
}
