import system { FakeDisk, FakeStdin }
import ./fixtures { on_shaft_a }

with Stdin = FakeStdin.new([]), Fs, Disk, FileInfo, FileControl = FakeDisk.new()

test "you're told when nobody quotes, and aren't asked to choose" {
  var session = Session { game: Game(1), input: io.stdin() }
  expect session.choose_seller(on_shaft_a(you, 0, 50), []) is none
  expect Console.print.calls.size == 1 and Console.print("Nobody will touch it.") called
}
