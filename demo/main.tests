import system { FakeLog, FakeStdout }

test "the late boxes go between the first two, whose folders stay with them" {
  var stdout = FakeStdout.new()
  code = with Console = edit stdout, Log = FakeLog.new() { main() }
  expect code == 0
  expect stdout.out.utf8_lossy().lines() == [
    "Box 1a fits once 2 siblings are renumbered.",
    "Box 1b fits as it is.",
    "00000100000000000000000000000000  Ada Marsh papers",
    "00000100001000000000000000000000    Correspondence",
    "00000100001000010000000000000000      Family",
    "00000100001000014000000000000000        Box 1",
    "00000100001000014000000000000001          Letters from school",
    "00000100001000018000000000000000        Box 1a",
    "0000010000100001a000000000000000        Box 1b",
    "0000010000100001c000000000000000        Box 2",
    "0000010000100001c000000000000001          Letters from Lisbon",
    "00000100002000000000000000000000    Photographs",
  ]
}
