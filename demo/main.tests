import system { FakeLog, FakeStdout }

test "the report" {
  var stdout = FakeStdout.new()
  code = with Console = edit stdout, Log = FakeLog.new() { main() }
  expect code == 0
  expect stdout.out.utf8_lossy() == """
    20 links take 156 bytes, down from 212.
    Shots 010, 020, 040, 050 share fox, fox rig, forest, stream.
    Shot 030 uses forest, owl.
    The owl is in 030, 040.
    Frames to redo if one asset changes:
      fox      324
      fox rig  324
      forest   396
      stream   324
      lantern  48
      owl      192
    Changing fox, owl costs 396 frames,
    in shots 010, 020, 030, 040, 050.

    """
}
