import codec

fn contents(attachment: Attachment) -> List<u8> {
  var bytes = List<u8>()
  for index in 0..attachment.pieces { bytes.extend(attachment.piece(index)) }
  bytes
}

test "the size and the checksum are those of the pieces in order" {
  attachment = Attachment(each(100..110), each(1..=6))
  bytes = contents(attachment)
  expect bytes.size == attachment.size()
  expect sha256.sha256(bytes) == attachment.checksum()
}

test "a replacement has other contents, and an odd file's has the same size" {
  for file in 100..=999 {
    (original, replacement) = (Attachment(file, 1), Attachment(file, 2))
    expect original.piece(0) != replacement.piece(0)
    expect original.piece(0) != original.piece(1)
    if file % 2 == 1 { expect original.size() == replacement.size() }
  }

  expect Attachment(100, 1).size() != Attachment(100, 2).size()
}

// If this fails, the trial numbers that partners have kept no longer mean the same files.
test "files never change" {
  var hash = sha256.Sha256.new()
  for file in 100..=999 {
    for version in 1..=6 {
      attachment = Attachment(file, version)
      hash.add("{attachment.size()} {attachment.pieces} {attachment.middle}\n")
    }
  }

  expect codec.hex(hash.digest())
    == "ed7789788d8081d317700e36cf3c16f9906aaeef9ec1265c33868c5953c47940"
  expect codec.hex(Attachment(417, 2).checksum())
    == "60020a7f0faab9c3fc606192bdcdb5704379671688ff2c2045e8938c2b40439f"
}

// A trial has at most five replacements, so there are no versions after 6.
test "the contents of every version never change" {
  var hash = sha256.Sha256.new()
  for file in 100..=999 {
    for version in 1..=6 {
      attachment = Attachment(file, version)
      hash.add(attachment.piece(file % attachment.pieces).first_items(32))
    }
  }

  for version in 1..=6 { hash.add(Attachment(417, version).checksum()) }
  expect codec.hex(hash.digest())
    == "98b2ee5be7241b769a97409430dfa117f49879a99cb93ec17b626befae537a9a"
}
