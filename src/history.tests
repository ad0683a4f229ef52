import io
import system { FakeDisk }
import unix { FakeProcess }

with Fs, Disk, FileInfo, FileControl = FakeDisk.new(), Process = FakeProcess.new()

fn holding(byte: u8) -> List<Fingerprint> { [Fingerprint { path: "/x", sha256: [byte; 32] }] }

test "a revision changes just the steps that it names, and reads back from the log" {
  io.make_private_folders("s")
  var history = History.open("s")
  for at in 0..3 {
    _ = history.add(Step { code: "load", folder: "/", writes: ["a"] }, holding(1))
    history.mark_crashed(at)
  }

  history.revise(Revision { sources: Map.of_pairs([(1, holding(2))]), cleared: Set.of([2]) })
  expect history.entries().map(entry => (entry.number, entry.sources, entry.has_crashed))
    == [(1, holding(1), true), (2, holding(2), true), (3, holding(1), false)]

  var reread = Ledger {}
  wal.read("s", "history", record => reread.load(record))
  expect reread.entries == history.entries()
}
