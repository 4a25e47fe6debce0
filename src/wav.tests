import codec

// These values are from G.711.
test from_mu_law {
  0xff => 0
  0x7f => 0
  0xfe => 8
  0xef => 132
  0x80 => 32_124
  0x00 => -32_124
}

expect codec.hex(header(2, 3))
  == "524946463000000057415645666d74201000000001000200401f0000007d000004001000646174610c000000"

expect decode([0xfe, 0x00]) == interleave([[8, -32_124]])
expect interleave([[1, 2], [-1, 256]]) == [1, 0, 0xff, 0xff, 2, 0, 0, 1]

test "two of the longest tracks, end to end, fit in a file" {
  expect header(2, 2 * frames.max_frames * frames.frame_samples * 101 / 100).size == 44
}

test "just the samples that codes decode to are taken for theirs" {
  decoded = Set.of(List.filled_by(256, code => from_mu_law(u8(code))))
  for sample in -32_768..32_768 {
    expect is_from_mu_law(i16(sample)) == decoded.has(i16(sample))
  }
}
