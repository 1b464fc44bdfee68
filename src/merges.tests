type FewKeys = Int where 0 <= it < 4
type Run = List<FewKeys> where it.size <= 12

test "a merge is stable, and keeps the buffer's records" (left: Run, right: Run, room: u8) {
  buffer = Buffer { start: 0, size: Int(room) % 32 }
  keys = List.filled(buffer.size, 2) + left.sorted() + right.sorted()
  original = List.filled_by(keys.size, serial => (keys[serial], serial))
  pair = Pair { start: buffer.size, middle: buffer.size + left.size, end: keys.size }

  var records = copy original
  in_place(edit records, pair, buffer, (a, b) => a.0 < b.0)
  expect records[pair.start..] == original[pair.start..].sorted()
  expect records[..pair.start].sorted() == original[..pair.start]
}
