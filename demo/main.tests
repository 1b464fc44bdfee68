import system { FakeStdout }

test "a recount replaces only the scans that were taken before it" {
  var memory = [
    Scan { item: 7, action: :add, quantity: 10 },
    Scan { item: 3, action: :add, quantity: 1 },
    Scan { item: 7, action: :recount, quantity: 4 },
    Scan { item: 7, action: :add, quantity: 2 },
  ]

  blocksort.sort_by(edit memory, scan => scan.item)
  var stdout = FakeStdout.new()
  with Console = edit stdout { print_report(memory) }
  expect stdout.out.utf8_lossy().lines()
    == ["item 3: 1 in stock, from 1 scan", "item 7: 6 in stock, from 3 scans", "2 items in all"]
}
