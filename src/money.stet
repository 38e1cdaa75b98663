// Amounts of money: reading, printing and converting them.

// A count of a currency's smallest unit, such as cents.
pub type Amount = Int where it >= 0

// An amount as staff write it, in a currency's main unit. No currency has over four decimals.
pub type Figure = FourPlaces where it >= 0
pub type FourPlaces = Decimal(4)
pub type Decimals = Int where 0 <= it <= 4

// How much of a currency one unit of the base currency buys. Any currency can be the base.
pub type Rate = Decimal(10) where it > 0

pub data Currency { code: Text, decimals: Decimals, rate: Rate }

// `exact` counts fine units, which are a ten-thousandth of the smallest unit. It's only shown:
// `rounded` comes straight from the rates, so that nothing is rounded twice.
pub data Conversion { exact: i128, rounded: Amount }

// How a conversion is rounded to a whole unit. `nearest` takes a half up.
pub type Direction = nearest | up

const fine_places = 4

table power_of_ten(places: Decimals) -> Int {
  0 => 1
  1 => 10
  2 => 100
  3 => 1000
  4 => 10_000
}

pub fn fine_units(units: i128) -> i128 { units * power_of_ten(fine_places) }

// Returns none if the figure has a fraction of the smallest unit.
pub fn Currency.amount_of(self, figure: Figure) -> Amount? {
  claim (result is not none) == is_whole_in(self, figure)
  claim if result is some(amount) { amount == units_in(self, figure) }

  step = power_of_ten(4 - @decimals)
  if figure.units % step == 0 { figure.units / step } else { none }
}

// The number of smallest units that one unit of the base currency buys, times 10^10.
fn Currency.scaled_rate(self) -> i128 { i128(@rate.units) * power_of_ten(@decimals) }

// Converts to a whole number of the smallest unit. Returns none if that's too large.
pub fn convert(
  amount: Amount,
  from: Currency,
  to: Currency,
  direction: Direction = :nearest,
) -> Conversion? {
  claim (result is not none) == (converted(amount, from, to, direction) <= Int.max_value())
  claim if result is some(conversion) { is_conversion_of(conversion, amount, from, to, direction) }
  claim if from == to { result is some(conversion) and conversion.rounded == amount }

  proof rounding_is_small(amount * units_bought(to), units_bought(from))
  rounded = try times_ratio(amount, to.scaled_rate(), from.scaled_rate(), direction)
  exact = try times_ratio(fine_units(amount), to.scaled_rate(), from.scaled_rate(), :nearest)
  Conversion { exact, rounded: try Amount.of(rounded) }
}

// Like `mul_div`, which only promises an answer for a ratio of at most one. So the ratio's whole
// part is multiplied apart.
fn times_ratio(units: i128, numerator: i128, denominator: i128, direction: Direction) -> i128? {
  require units >= 0, numerator >= 0, denominator >= 1
  claim (result is none)
    == (rounded_quotient(units * numerator, denominator, direction) > i128.max_value())
  claim if result is some(product) {
    product == rounded_quotient(units * numerator, denominator, direction)
  }

  proof whole_part_comes_out(units, numerator, denominator, direction)
  part = times_fraction(units, numerator % denominator, denominator, direction)
  whole = try units.checked_mul(numerator / denominator)
  whole.checked_add(part)
}

fn times_fraction(units: i128, numerator: i128, denominator: i128, direction: Direction) -> i128 {
  require units >= 0, 0 <= numerator < denominator
  claim result >= 0 and result == rounded_quotient(units * numerator, denominator, direction)

  match direction {
    :nearest => units.mul_div(numerator, denominator, :half_up) else never
    :up => units.mul_div(numerator, denominator, :ceiling) else never
  }
}

// What rounding added, in fine units.
pub fn Conversion.rounding(self) -> i128 {
  claim result == rounding_of(self)

  fine_units(@rounded) - @exact
}

// Prints a count of smallest units, as in "12.50".
pub fn Currency.number(self, units: i128) -> Text { with_point(units, @decimals) }

// Prints a count of fine units, as in "12.496250".
pub fn Currency.fine_number(self, units: i128) -> Text {
  with_point(units, @decimals + fine_places)
}

// Prints a count of smallest units, as in "USD 12.50".
pub fn Currency.money(self, units: i128) -> Text { "{@code} {@number(units)}" }

fn with_point(units: i128, places: Size) -> Text {
  var digits = units.abs().text().pad_start(places + 1, '0')
  if places > 0 { digits.insert(digits.size - places, ".") }
  if units < 0 { "-{digits}" } else { digits }
}

// What follows is for claims. It calls none of the code above, so that one slip can't change both.

spec fn units_per_main_unit(currency: Currency) -> Int {
  claim result >= 1

  match currency.decimals {
    0 => 1
    1 => 10
    2 => 100
    3 => 1000
    4 => 10_000
  }
}

// A figure in the currency's smallest unit, which is exact if it `is_whole_in` that currency.
pub spec fn units_in(currency: Currency, figure: Figure) -> Int {
  figure.units * units_per_main_unit(currency) / 10_000
}

pub spec fn is_whole_in(currency: Currency, figure: Figure) -> Bool {
  figure.units * units_per_main_unit(currency) % 10_000 == 0
}

// The smallest units that 10^10 units of the base currency buy.
spec fn units_bought(currency: Currency) -> Int {
  claim result >= 1

  currency.rate.units * units_per_main_unit(currency)
}

// Whether `amount` of `currency`, converted exactly, comes to `least` of `other` or more.
pub spec fn is_worth_at_least(
  amount: Int,
  currency: Currency,
  least: Int,
  other: Currency,
) -> Bool {
  amount * units_bought(other) >= least * units_bought(currency)
}

// What `amount` is worth, in whole units.
pub spec fn converted(amount: Int, from: Currency, to: Currency, direction: Direction) -> Int {
  rounded_quotient(amount * units_bought(to), units_bought(from), direction)
}

spec fn rounded_quotient(dividend: Int, divisor: Int, direction: Direction) -> Int {
  require divisor >= 1
  claim if dividend >= 0 {
    match direction {
      :nearest => (2 * result - 1) * divisor <= 2 * dividend < (2 * result + 1) * divisor
      :up => (result - 1) * divisor < dividend <= result * divisor
    }
  }

  match direction {
    :nearest => (2 * dividend + divisor) / (2 * divisor)
    :up => (dividend + divisor - 1) / divisor
  }
}

pub spec fn is_convertible(amount: Int, from: Currency, to: Currency) -> Bool {
  converted(amount, from, to, :nearest) <= Int.max_value()
}

pub spec fn rounding_of(conversion: Conversion) -> Int {
  10_000 * conversion.rounded - conversion.exact
}

// Both figures come straight from the rates, and they're at most half a smallest unit apart, or one
// unit if the amount was rounded up.
pub spec fn is_conversion_of(
  conversion: Conversion,
  amount: Int,
  from: Currency,
  to: Currency,
  direction: Direction,
) -> Bool {
  conversion.rounded == converted(amount, from, to, direction)
    and conversion.exact == converted(10_000 * amount, from, to, :nearest)
    and match direction {
      :nearest => -5000 <= rounding_of(conversion) <= 5000
      :up => 0 <= rounding_of(conversion) <= 10_000
    }
}

proof fn whole_part_comes_out(units: Int, numerator: Int, denominator: Int, direction: Direction) {
  require units >= 0, numerator >= 0, denominator >= 1
  claim rounded_quotient(units * numerator, denominator, direction)
    == units * (numerator / denominator)
      + rounded_quotient(units * (numerator % denominator), denominator, direction)
}

proof fn rounding_is_small(dividend: Int, divisor: Int) {
  require dividend >= 0, divisor >= 1

  spec fine = rounded_quotient(10_000 * dividend, divisor, :nearest)
  claim -5000 <= 10_000 * rounded_quotient(dividend, divisor, :nearest) - fine <= 5000
  claim 0 <= 10_000 * rounded_quotient(dividend, divisor, :up) - fine <= 10_000
}

pub proof fn less_is_convertible(less: Int, amount: Int, from: Currency, to: Currency) {
  require 0 <= less <= amount, is_convertible(amount, from, to)
  claim is_convertible(less, from, to)
}
