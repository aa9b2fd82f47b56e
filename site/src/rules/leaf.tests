const first_version: [u8] = embed "golden/block.json"

test "a block's leaf is read and written just as the block was saved before" {
  block = json.decode<Block>(first_version.utf8_lossy())
  expect json.decode<Leaf>(first_version.utf8_lossy()) == :block(block)
  expect json.encode(Leaf.block(block)) == json.encode(block)
}

test "any terms read back" (kept: Terms) {
  expect json.decode<Leaf>(json.encode(Leaf.terms(kept))) == :terms(kept)
}

test "a damaged block isn't taken for the terms or a blank" {
  expect json.decode<Leaf>(json.encode(Leaf.blank)) == :blank
  text = first_version.utf8_lossy()
  for damaged in [
    Text(`{}`),
    text.replace("entries", "log"),
    text.replace(`"good":3`, `"good":30`),
  ] {
    expect json.try_decode<Leaf>(damaged) is none
  }
}
