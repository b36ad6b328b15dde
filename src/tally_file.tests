import ./tally { tally_of }

test "the hashes of several values are saved, and have to suit the store" {
  tally = Tally { searches: [Search { named: [0] }, Search { named: [1], known: [[], [7, 7]] }] }
  saved = with_checksum(bytes.encode(tally))
  expect decode(saved, 2) == tally
  expect decode(saved, 3) fails Damaged { .. }
}

test "a tally from before searches had several values counts as it did" {
  saved: List<u8> = [
    0x74, 0x61, 0x6c, 0x6c, 0x79, 0x0a, 0x81, 0xf0, 0x80, 0x63, 0x41, 0x00, 0x42, 0x00, 0x01, 0x41,
    0x00, 0x5f, 0xc8, 0x32, 0x89,
  ]
  expect decode(saved, 2) == tally_of([[0], [0, 1], [0]])
}

test "a tally of another store's attributes is damaged" {
  saved = with_checksum(bytes.encode(tally_of([[0, 2]])))
  expect decode(saved, 3) == tally_of([[0, 2]])
  expect decode(saved, 2) fails Damaged { .. }
}

test "a change to any byte of the file is noticed, and so is a change to its size" {
  saved = with_checksum(bytes.encode(tally_of([[0], [0, 1], [0]])))
  for at in 0..saved.size {
    for flipped in 1..=255 {
      var changed = copy saved
      changed[at] ^= u8(flipped)
      expect decode(changed, 20) fails Damaged { .. }
    }

    expect decode(saved[..at], 20) fails Damaged { .. }
  }

  expect decode(saved + [0], 20) fails Damaged { .. }
}

test "no part of the file passes for the whole" {
  saved = with_checksum(bytes.encode(tally_of([[0], [0, 1], [0]])))
  for start in 1..saved.size {
    for end in start..=saved.size { expect decode(saved[start..end], 20) fails Damaged { .. } }
  }
}
