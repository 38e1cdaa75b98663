// Amounts of money: reading, printing and converting them.

// A count of a currency's smallest unit, such as cents.
pub type Amount = Int where it >= 0

// An amount as staff write it, in a currency's main unit. No currency has over four decimals.
pub type Figure = FourPlaces where it >= 0
pub type FourPlaces = Decimal(4)
pub type Decimals = Int where 0 <= it <= 4

// How much of a currency one unit of the base currency buys. Any currency can be the base.
pub type Rate = Decimal(10) where it > 0

pub data Currency { code: Text, decimals: Decimals, rate: Rate }

// `exact` counts fine units, which are a ten-thousandth of the smallest unit. It's only shown:
// `rounded` comes straight from the rates, so that nothing is rounded twice.
pub data Conversion { exact: i128, rounded: Amount }

const fine_places = 4

table power_of_ten(places: Decimals) -> Int {
  0 => 1
  1 => 10
  2 => 100
  3 => 1000
  4 => 10_000
}

pub fn fine_units(units: i128) -> i128 { units * power_of_ten(fine_places) }

// Returns none if the figure has a fraction of the smallest unit.
pub fn Currency.amount_of(self, figure: Figure) -> Amount? {
  step = power_of_ten(4 - @decimals)
  if figure.units % step == 0 { figure.units / step } else { none }
}

// The number of smallest units that one unit of the base currency buys, times 10^10.
pub fn Currency.scaled_rate(self) -> i128 { i128(@rate.units) * power_of_ten(@decimals) }

// Converts to the nearest smallest unit, with a half going up. Returns none if that's too large.
pub fn convert(amount: Amount, from: Currency, to: Currency) -> Conversion? {
  claim if result is some(conversion) { is_nearest(conversion.rounded, amount, from, to) }
  claim if from == to { result is some(conversion) and conversion.rounded == amount }

  rounded = try i128(amount).mul_div(to.scaled_rate(), from.scaled_rate(), :half_up)
  exact = try fine_units(amount).mul_div(to.scaled_rate(), from.scaled_rate(), :half_up)
  Conversion { exact, rounded: try Amount.of(rounded) }
}

// Whether `converted` is at most half a smallest unit from what `amount` is worth.
pub spec fn is_nearest(converted: Int, amount: Int, from: Currency, to: Currency) -> Bool {
  worth = 2 * amount * to.scaled_rate()
  (2 * converted - 1) * from.scaled_rate() <= worth < (2 * converted + 1) * from.scaled_rate()
}

// What rounding added, in fine units.
pub fn Conversion.rounding(self) -> i128 { fine_units(@rounded) - @exact }

// Prints a count of smallest units, as in "12.50".
pub fn Currency.number(self, units: i128) -> Text { with_point(units, @decimals) }

// Prints a count of fine units, as in "12.496250".
pub fn Currency.fine_number(self, units: i128) -> Text {
  with_point(units, @decimals + fine_places)
}

// Prints a count of smallest units, as in "USD 12.50".
pub fn Currency.money(self, units: i128) -> Text { "{@code} {@number(units)}" }

fn with_point(units: i128, places: Size) -> Text {
  var digits = units.abs().text().pad_start(places + 1, '0')
  if places > 0 { digits.insert(digits.size - places, ".") }
  if units < 0 { "-{digits}" } else { digits }
}
