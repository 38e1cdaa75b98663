// Amounts of money.

// A count of a currency's smallest unit, such as cents.
pub type Amount = Int where it >= 0
