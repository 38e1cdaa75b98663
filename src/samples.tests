// Values that several modules' tests share.

import ./money { Currency }

pub fn usd() -> Currency { Currency { code: "USD", decimals: 2, rate: 1 } }
pub fn gbp() -> Currency { Currency { code: "GBP", decimals: 2, rate: 0.7865 } }
pub fn jpy() -> Currency { Currency { code: "JPY", decimals: 0, rate: 150 } }
pub fn kwd() -> Currency { Currency { code: "KWD", decimals: 3, rate: 0.3075 } }
