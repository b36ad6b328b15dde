test "a page reads back" (number: PageNumber, next: PageNumber, byte: u8) {
  payload = List.filled(each(0, 1, payload_room), byte)
  image = Page { next, payload }.image(number)
  expect Page.read(number, image) == Page { next, payload }
  expect padded(Page { next, payload }.unpadded(number)) == image
}

test "a change to any byte is noticed" {
  var image = Page { next: 9, payload: "Lee Miller" }.image(7)
  for at in 0..page_size {
    image[at] ^= 0x10
    expect Page.read(7, image) is none
    image[at] ^= 0x10
  }
}

test "a page in the wrong place, or one of zeros, is damaged" {
  expect Page.read(8, Page {}.image(7)) is none
  expect Page.read(0, List.filled(page_size, u8(0))) is none
}
