import system { FakeLog, FakeStdout }

test "marks come into view and drop astern as the yacht sails in" {
  var stdout = FakeStdout.new()
  code = with Console = edit stdout, Log = FakeLog.new() { main() }
  expect code == 0
  output = stdout.out.utf8_lossy()
  frames = output.split_text("The yacht is at")[1..]
  expect frames.map(frame => frame.contains("Fairway")) == [true, false, false]
  expect frames.map(frame => frame.contains("Marigold")) == [true, true, false]
  expect frames.map(frame => frame.contains("No 1, green")) == [false, true, true]
}
