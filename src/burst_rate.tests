fn deal(rate: BurstRate, first_seed: u64, missions: Size) -> List<u32> {
  List.filled_by(missions, index => rate.dealt_to(first_seed + u64(index)))
}

// The plain version keeps a running total.
fn plain_deal(rate: BurstRate, missions: Size) -> List<u32> {
  var thousandths = 0, dealt = List<u32>()
  for _ in 0..missions {
    thousandths += rate.units
    dealt.push(u32(thousandths / 1000))
    thousandths %= 1000
  }

  dealt
}

test "a quarter of a burst gives one to every fourth mission" {
  expect deal(0.25, 1, 8) == [0, 0, 0, 1, 0, 0, 0, 1]
}

test "bursts are dealt as a running total deals them" (rate: BurstRate) {
  expect deal(rate, 1, 2100) == plain_deal(rate, 2100)
}

test "a campaign takes up the fraction that's carried to its first seed" {
  expect deal(0.25, 3, 6) == [0, 1, 0, 0, 0, 1]
  expect deal(0.25, 0, 5) == [1, 0, 0, 0, 1]
}

test "the largest rates are dealt exactly, up to the last seed" {
  most = u32.max_value()
  expect deal(4_294_967_295, u64.max_value() - 2, 3) == [most, most, most]
  expect deal(4_294_967_294.5, u64.max_value() - 2, 3) == [most - 1, most, most - 1]
}

test "a rate is read exactly" {
  expect parse("0.001") == 0.001 and parse("0.290") == 0.29 and parse("007.5") == 7.5
  expect parse("4294967295.000") == 4_294_967_295
}

test "a whole number may have a sign, and any number of leading zeros" {
  expect parse("+2") == 2 and parse("-0") == 0 and parse("0".repeat(5000) + "2") == 2
}

test "a rate reads back from its digits" (rate: BurstRate) { expect parse(rate.digits()) == rate }
