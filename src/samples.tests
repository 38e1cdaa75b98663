// Values that several modules' tests share.

import ./money { Currency }
import ./tables { Tables }

pub fn usd() -> Currency { Currency { code: "USD", decimals: 2, rate: 1 } }
pub fn gbp() -> Currency { Currency { code: "GBP", decimals: 2, rate: 0.7865 } }
pub fn jpy() -> Currency { Currency { code: "JPY", decimals: 0, rate: 150 } }
pub fn kwd() -> Currency { Currency { code: "KWD", decimals: 3, rate: 0.3075 } }

pub const currencies_csv: Str = embed "../example/tables/currencies.csv"
pub const carriers_csv: Str = embed "../example/tables/carriers.csv"
pub const weights_csv: Str = embed "../example/tables/weights.csv"
pub const agreements_csv: Str = embed "../example/tables/agreements.csv"
pub const minimums_csv: Str = embed "../example/tables/minimums.csv"

pub const term_header = "id,carrier,from,to,class,percent,amount,currency\n"

pub fn example_tables() -> Tables {
  currencies = tables.read_currencies(currencies_csv)
  carriers = tables.read_carriers(carriers_csv, currencies)
  Tables {
    currencies,
    carriers,
    weights: tables.read_weights(weights_csv),
    agreements: tables.read_terms(agreements_csv, currencies, carriers),
    minimums: tables.read_terms(minimums_csv, currencies, carriers),
  }
}
