test "a time that a float rounds wrongly keeps the fingerprint that the first version gave it" {
  times = ["1800000000000.00146", "1800000000500", "1800000000130"].filter_map(
    written => Time.read(written)
  )
  expect times[0].micros == 1_800_000_000_000_001
    and rough_micros(times[0]) == 1_800_000_000_000_002
  expect fingerprints_of([Recording.new(times[..2], times[2..])])
    == ["308633bbe3426247b1ef804f4bf5122edb3283e81fb59429daeb3d08d79cf021-1"]
}
