test "stepping finds exactly the remainders that an array's elements have" (
  possible: [Bool; 8],
  stride: u32,
  count: u8,
) {
  var expected = [false; 8]
  for start in 0..8 {
    for index in 0..Int(count) {
      if possible[start] { expected[(start + index * stride) % 8] = true }
    }
  }

  expect Remainders { possible }.stepped(stride, count).possible == expected
}

test "a modulus needn't be a power of two, or small" {
  expect Remainders.modulo(12, [2]).list(8) == [2, 6]
  expect Remainders.modulo(3, [0]).list(4) == [0, 1, 2, 3]
  expect Remainders.modulo(4096, [4095, 17]).list(8) == [1, 7]
}

test "the shared alignment is the strongest that fits every remainder" {
  for bits in 1..256 {
    set = Remainders.matching(remainder => (bits >> remainder) & 1 == 1)
    common = set.alignment()
    expect set.list(common.modulus) == [common.remainder]
    expect common.modulus == 8 or set.list(common.modulus * 2).size == 2
  }
}
