import system { FakeDisk, FakeStdin }
import ./cover { Layer }

with Stdin = FakeStdin.new([]), Fs, Disk, FileInfo, FileControl = FakeDisk.new()

test "you're told when nobody quotes, and aren't asked to choose" {
  var session = Session { game: Game(1), input: io.stdin() }
  request = Request { buyer: you, shaft: :a, layer: Layer { from: 0, to: 50 } }
  expect session.choose_seller(request, []) is none
  expect Console.print.calls.size == 1 and Console.print("Nobody will touch it.") called
}
