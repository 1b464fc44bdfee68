test "a rotation merge gives ties to the left run, and leaves its neighbors alone" {
  var words = ["z", "a1", "c1", "c2", "e1", "a2", "b1", "c3", "f1", "a"]
  by_rotation(edit words, Pair { start: 1, middle: 5, end: 9 }, (a, b) => a[0] < b[0])
  expect words == ["z", "a1", "a2", "b1", "c1", "c2", "c3", "e1", "f1", "a"]
}

type FewKeys = Int where 0 <= it < 4
type Run = List<FewKeys> where it.size <= 12

test "a merge is stable, and keeps the buffer's records" (left: Run, right: Run, room: u8) {
  buffer = Buffer { start: 0, size: Int(room) % 32 }
  keys = List.filled(buffer.size, 2) + left.sorted() + right.sorted()
  original = List.filled_by(keys.size, serial => (keys[serial], serial))
  pair = Pair { start: buffer.size, middle: buffer.size + left.size, end: keys.size }

  var records = copy original
  in_place(edit records, pair, buffer, (a, b) => a.0 < b.0)
  expect records[pair.start..] == original[pair.start..].sorted()
  expect records[..pair.start].sorted() == original[..pair.start]
}
