import system { FakeLog, FakeStdout }

test "the demo raises one interrupt before the move, and one after it" {
  var stdout = FakeStdout.new()
  code = with Console = edit stdout, Log = FakeLog.new() { main() }
  expect code == 0
  expect stdout.out.utf8_lossy().lines() == [
    "The disk signals.",
    "  processor 0 takes vector 65",
    "The guest masks it, and it signals three more times.",
    "The guest moves it to processor 2, and unmasks it.",
    "  processor 2 takes vector 80",
    "Another device writes the disk's data.",
    "The disk is unplugged while its entry is pending.",
    "Faults: 1",
  ]
}
