import system { FakeDisk }

with Fs, Disk, FileInfo, FileControl = FakeDisk.new()

test "any flipped bit in a journal is noticed, and so is a journal that's cut short" {
  files = io.Folder.open_or_create("store")
  fingerprints: Fingerprints = if each(true, false) {
    Map.of_pairs([(0, 7), (3, 900)])
  } else {
    Map()
  }

  pages = Map.of([u32(0), 2], number => (number, Page { payload: "new" }.unpadded(number)))
  saved = bytes.encode(Journal(pages, fingerprints))
  Fs.files["store/journal"] = saved
  expect load(files) is not none
  for at in 0..saved.size {
    Fs.files["store/journal"] = saved[..at]
    expect load(files) fails Damaged { .. }
    for bit in 0..8 {
      var changed = copy saved
      changed[at] ^= u8(1) << bit
      Fs.files["store/journal"] = changed
      expect load(files) fails Damaged { .. }
    }
  }
}
