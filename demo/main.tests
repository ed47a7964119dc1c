import system { FakeDisk, FakeLog, FakeStdout }

with Fs, Disk, FileInfo, FileControl = FakeDisk.new()

test "the ladybug crosses the bridge and stops at the pond" {
  var stdout = FakeStdout.new()
  code = with Console = edit stdout, Log = FakeLog.new() { main() }
  expect code == 0
  expect stdout.out.starts_with("After 22 steps, 40 pixels of the ladybug are touching blue.\n")
  expect io.read("garden.png").starts_with([0x89, 'P', 'N', 'G'])
}
