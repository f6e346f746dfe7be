import system { FakeDisk }
import tasks
import ./samples { milk_change }

test "any product's name makes a safe file name" {
  expect file_stem("../Milk 2% / 1 L") == "milk-2-1-l"
  expect file_stem("牛乳") == "product"
  expect file_stem("a".repeat(500)).size == 40
}

test "a second change doesn't replace the first"
    with Fs, Disk, FileInfo, FileControl = FakeDisk.new() {
  (first, second) = (milk_change(14, "one"), milk_change(15, "two"))
  expect save("out", first) == "2026-01-14-milk-1-l-1.txt"
  expect save("out", second) == "2026-01-14-milk-1-l-2.txt"
  expect io.read_text("out/2026-01-14-milk-1-l-1.txt") == first.document()
  expect io.read_text("out/2026-01-14-milk-1-l-2.txt") == second.document()
}

// This is much shorter than the race between whole programs, so it's run in many more orders.
test "saves that race for a name each get a file of their own"
    with Fs, Disk, FileInfo, FileControl = FakeDisk.new() {
  changes = [milk_change(14, "one"), milk_change(15, "two"), milk_change(16, "three")]
  names = simulate(only: [], () => tasks.map(changes, proposal => save("out", proposal)))
  expect io.list_names("out") == names.sorted()
  for i, name in names { expect io.read_text("out/{name}") == changes[i].document() }
}
