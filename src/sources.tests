import system { FakeDisk }

with Fs, Disk, FileInfo, FileControl = FakeDisk.new()

test "a source is named from the step's folder, unless its path is absolute" {
  step = Step { code: "", folder: each("/w", "/w/"), writes: ["a"], sources: ["in/x", "/y"] }
  expect paths_of(step) == ["/w/in/x", "/y"]
  expect paths_of(Step { ..step, folder: "/" }) == ["/in/x", "/y"]
}

test "a fingerprint covers the whole file, however many reads that takes" {
  var contents = List.filled(each(0, 1, 65_536, 1_100_001), u8('x'))
  contents.push('\n')
  Fs.files["x.csv"] = contents
  expect snapshot("x.csv").fingerprint.sha256 == sha256.sha256(contents)
}
