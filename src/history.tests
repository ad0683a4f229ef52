import io
import system { FakeDisk }
import unix { FakeProcess }

with Fs, Disk, FileInfo, FileControl = FakeDisk.new(), Process = FakeProcess.new()

fn holding(byte: u8) -> List<Fingerprint> { [Fingerprint { path: "/x", sha256: [byte; 32] }] }

test "a revision changes just the steps that it names, and reads back from the log" {
  io.make_private_folders("s")
  var history = History.open("s")
  for at in 0..3 {
    _ = history.add(Step { code: "load", folder: "/", writes: ["a"] }, holding(1))
    history.mark_crashed(at)
  }

  history.revise(Revision { sources: Map.of_pairs([(1, holding(2))]), cleared: Set.of([2]) })
  expect history.entries().map(entry => (entry.number, entry.sources, entry.has_crashed))
    == [(1, holding(1), true), (2, holding(2), true), (3, holding(1), false)]

  var reread = Ledger {}
  wal.read("s", "history", record => reread.load(record))
  expect reread.entries == history.entries()
}

test "an undo strands just the steps that read what it wrote, and reads back from the log" {
  io.make_private_folders("s")
  var history = History.open("s")
  flows: List<(List<Text>, List<Text>)> = [
    ([], ["a"]),
    (["a"], ["a", "b"]),
    (["a"], ["a"]),  // It reads step 2's `a` before it overwrites that.
    (["a"], ["c"]),
    (["c", "b"], ["d"]),
  ]

  for (reads, writes) in flows {
    _ = history.add(Step { code: "", folder: "/", reads, writes }, [])
  }

  history.undo(1)
  expect history.entries().map(entry => (entry.number, entry.stranded_by else 0))
    == [(1, 0), (3, 2), (4, 0), (5, 2)]

  // Step 3 never read step 1's `a`, though that has come just before it since.
  history.undo(0)
  history.undo(0)
  expect history.entries().map(entry => (entry.number, entry.stranded_by else 0))
    == [(4, 3), (5, 2)]

  var reread = Ledger {}
  wal.read("s", "history", record => reread.load(record))
  expect reread.entries == history.entries()
}
