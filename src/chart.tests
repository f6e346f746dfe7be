import ./samples { milk_bench }

test "both replays are drawn on one scale, with their marks" {
  var bench = milk_bench(), frame = Frame.new((22, 6))
  bench.apply(:digit(1))
  bench.apply(:digit(4))
  draw(edit frame, bench, 0, 9)
  expect frame.text().lines().map(line => line.trim_end()) == [
    "        19 ▃▁ ▆▅▄  █",
    "Old        ──x───sx─",
    "        19 ▃▆▄▅▃▇▆▃▆",
    "New        ────s─s─s",
    "Estimated    ~    ~",
    "           ╵2026-01-05",
  ]
}
