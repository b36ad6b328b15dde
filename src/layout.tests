pub fn layout_of(shares: [Int]) -> Layout {
  Layout.of_shares(shares) else panic("the shares are valid")
}

test "each attribute needs a bit, and the address has at most twenty" {
  expect layout_of([2, 1, 3]).owners == [0, 0, 1, 2, 2, 2]
  expect layout_of([19, 1]).bucket_count() == 1 << 20
  expect Layout.of_shares([]) is none
  expect Layout.of_shares([2, 0]) is none
  expect Layout.of_shares([3, -1]) is none
  expect Layout.of_shares([20, 1]) is none
  expect Layout.of_shares([1, Int.max_value()]) is none
}

test "an address takes each bit from the hash of its owner" {
  layout = layout_of([2, 1, 2])
  expect layout.address([0xffff_ffff, 0, 0]) == 0b00_0_11
  expect layout.address([0, 0xffff_ffff, 0]) == 0b00_1_00
  expect layout.address([0b11_1_01, 0b11_0_11, 0b10_1_11]) == 0b10_0_01
}

test "each unknown bit doubles the buckets to read" {
  layout = layout_of([1, 1, 1])
  expect layout.buckets([[0b111], [0b000], [0b111]]) == [0b101]
  expect layout.buckets([[0b111], [], [0b000]]) == [0b001, 0b011]
  expect layout.buckets([[], [0b111], []]) == [0b010, 0b011, 0b110, 0b111]
  expect layout.buckets([[], [], []]).size == 8
}

test "several hashes add a bucket for each pattern of their owner's bits, and no mixture of two" {
  layout = layout_of([2, 1])
  expect layout.buckets([[0b011, 0b100], [0b100]]) == [0b100, 0b111]
  expect layout.buckets([[0b001, 0b101], [0b000, 0b011]]) == [0b001]
  expect layout.buckets([[0b010, 0b001], []]) == [0b001, 0b010, 0b101, 0b110]
  expect layout.combinations([[0b010, 0b001, 0b110], [0b100, 0b000]]) == 4
}

test "a bit can change hands, unless it's its owner's last" {
  layout = layout_of([2, 1])
  expect layout.handing_over(0, 1)?.owners == [1, 0, 1]
  expect layout.handing_over(0, 0) is none
  expect layout.handing_over(2, 0) is none
}
