// Sums of money, which are whole gourdes or whole dollars.

pub type Amount = Int where 1 <= it <= 1_000_000_000, "Enter a whole amount, from 1 to a billion."
pub type Currency = gourdes | dollars
pub type Percent = Int where 0 <= it <= 99, "Enter a whole percentage, from 0 to 99."

pub data Money { amount: Amount, currency: Currency }
