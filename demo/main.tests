import system { FakeLog, FakeStdout }

test "the demo reports the comparison, the consensus and the settlement" {
  var stdout = FakeStdout.new()
  code = with Console = edit stdout, Log = FakeLog.new() { main() }
  expect code == 0
  expect stdout.out.utf8_lossy().lines() == [
    "Ann and Ben agree on 3/5 of their cuts, and exactly on 2/5",
    "  both cut at 12",
    "  both cut at 60",
    "  Ann's 30 is Ben's 31",
    "  in 12..30, Ben splits it at [20]",
    "  in 30..60, Ben merges across [45]",
    "  in 60..100, Ben cuts at [83] in place of [80]",
    "At least two people cut at [12, 30, 45, 60]",
    "  look again at 78..88, for [80, 83, 86]",
    "  look again at 18..22, for [20]",
    "After 3 rulings, the cuts are [12, 30, 60, 84]",
    "  Ann is overruled at [45, 80]",
    "  Ben is overruled at [20]",
    "  Cara is overruled at [45, 86]",
  ]
}
