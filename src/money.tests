import ./samples { gbp, jpy, kwd, usd }

test "a figure is counted in the currency's smallest unit, and is never rounded" {
  expect usd().amount_of(12.5) == 1250
  expect jpy().amount_of(1200) == 1200
  expect kwd().amount_of(1.234) == 1234
  expect usd().amount_of(1.005) is none and jpy().amount_of(0.5) is none
}

test "amounts are printed with their currency's decimals" {
  expect usd().money(123_405) == "USD 1234.05"
  expect usd().number(-5) == "-0.05" and usd().number(0) == "0.00"
  expect jpy().number(120) == "120" and kwd().number(7) == "0.007"
  expect usd().fine_number(-1250) == "-0.001250" and jpy().fine_number(15_000) == "1.5000"
}

test "a conversion keeps its rounding apart" {
  conversion = convert(10_001, usd(), gbp()) else panic("it's small")
  expect conversion == Conversion { exact: 78_657_865, rounded: 7866 }
  expect conversion.rounding() == 2135
}

test "currencies with different decimals convert through the base" {
  expect convert(10_000, jpy(), kwd())?.rounded == 20_500
  expect convert(1000, kwd(), jpy()) == Conversion { exact: 4_878_049, rounded: 488 }
}

test "a half goes up, and just under a half isn't rounded twice" {
  expect convert(3, usd(), jpy())?.rounded == 5

  nearly = Currency { code: "XTS", decimals: 2, rate: 0.4999999 }
  expect convert(1, usd(), nearly) == Conversion { exact: 5000, rounded: 0 }
}

test "rounding up adds a unit for any fraction, even one too small to show" {
  expect convert(20_000, usd(), gbp(), :up) == Conversion { exact: 157_300_000, rounded: 15_730 }
  expect convert(0, usd(), gbp(), :up) == Conversion { exact: 0, rounded: 0 }

  barely = Currency { code: "XTS", decimals: 2, rate: 1.0000000001 }
  expect convert(1, usd(), barely, :up) == Conversion { exact: 10_000, rounded: 2 }
}

test "an amount that's too large once converted is refused" {
  expect convert(Int.max_value(), usd(), jpy()) is none
}

test "the largest amount that fits once converted is accepted" {
  double = Currency { ..usd(), rate: 2 }
  half = Int.max_value() / 2
  expect convert(half, usd(), double)?.rounded == 2 * half
  expect convert(half + 1, usd(), double) is none
}

test "an amount that's only too large once it's rounded up is refused" {
  // It's worth the largest amount and under half a unit more.
  weaker = Currency { ..usd(), rate: 1.0000000002 }
  amount = 9_223_372_035_010_101_400
  expect convert(amount, usd(), weaker)?.rounded == Int.max_value()
  expect convert(amount, usd(), weaker, :up) is none
}

test "a printed amount reads back" (amount: u32, decimals: Decimals) {
  currency = Currency { ..usd(), decimals }
  figure = FourPlaces.read(currency.number(amount)) else panic("it's a figure")
  expect currency.amount_of(figure) == Int(amount)
}
