test "old searches give way to new ones" {
  var tally = Tally {}
  for _ in 0..1000 { tally.record([0]) }
  for _ in 0..600 { tally.record([1, 2]) }
  expect tally.habits() == [([1, 2], 600), ([0], 400)]
}

test "a search reads twice the buckets for each bit that it doesn't know" {
  layout = Layout.of_shares([3, 2, 1]) else panic("the shares are valid")
  expect Tally { searches: [[0], [0], [1, 2], [0, 1, 2]] }.reads(layout) == 8 + 8 + 8 + 1
  expect Tally {}.reads(layout) == 0
}

test "a tally of another store's attributes is damaged" {
  saved = with_checksum(bytes.encode(Tally { searches: [[0, 2]] }))
  expect decode(saved, 3).searches == [[0, 2]]
  expect decode(saved, 2) fails Damaged { .. }
}

test "a change to any byte of the file is noticed, and so is a change to its size" {
  saved = with_checksum(bytes.encode(Tally { searches: [[0], [0, 1], [0]] }))
  for at in 0..saved.size {
    for flipped in 1..=255 {
      var changed = copy saved
      changed[at] ^= u8(flipped)
      expect decode(changed, 20) fails Damaged { .. }
    }

    expect decode(saved[..at], 20) fails Damaged { .. }
  }

  expect decode(saved + [0], 20) fails Damaged { .. }
}

test "no part of the file passes for the whole" {
  saved = with_checksum(bytes.encode(Tally { searches: [[0], [0, 1], [0]] }))
  for start in 1..saved.size {
    for end in start..=saved.size { expect decode(saved[start..end], 20) fails Damaged { .. } }
  }
}
