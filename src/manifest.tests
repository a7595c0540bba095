test "a manifest reads back" (manifest: Manifest) {
  expect Manifest.decode(manifest.encode()) == manifest
}

test "a changed byte or a short file is noticed" {
  file = Manifest { seed: 42, keep: 10 }.encode()
  for at in 0..file.size {
    var changed = copy file
    changed[at] ^= 1
    expect Manifest.decode(changed) is none
    expect Manifest.decode(file[..at]) is none
  }
}
