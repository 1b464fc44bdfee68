fn by_letter(a: Str, b: Str) -> Bool { a[0] < b[0] }

test "the first record of each key is borrowed, and the others keep their order" {
  var words = ["c1", "c2", "a1", "c3", "a2", "b1", "d1", "b2"], scratch = Scratch {}
  expect borrow(edit words, 0, 3, :thorough, edit scratch, by_letter).count == 3
  expect words == ["a1", "b1", "c1", "c2", "c3", "a2", "d1", "b2"]
}

test "when keys are scarce, even one in the last record is found" {
  var words = ["b1", "b2", "b3", "a1"], scratch = Scratch {}
  expect borrow(edit words, 0, 3, :thorough, edit scratch, by_letter).count == 2
  expect words == ["a1", "b1", "b2", "b3"]
}

test "a quick search gives up early, and a thorough one carries on from there" {
  var words = ["b1", "b2", "b3", "b4", "b5", "b6", "b7", "a1", "c1", "c2", "c3"]
  var scratch = Scratch {}
  expect borrow(edit words, 0, 2, :quick, edit scratch, by_letter).count == 1
  expect borrow(edit words, 1, 3, :thorough, edit scratch, by_letter)
    == Borrowed { count: 3, moved_end: 10 }
  expect words == ["a1", "b1", "c1", "b2", "b3", "b4", "b5", "b6", "b7", "c2", "c3"]
}

test "shuffled borrowed records go back ahead of those that they tie with" {
  var words = ["c1", "a1", "b1", "a2", "b2", "c2", "c3", "d1"], scratch = Scratch {}
  give_back(edit words, 3, edit scratch, by_letter)
  expect words == ["a1", "a2", "b1", "b2", "c1", "c2", "c3", "d1"]
}
