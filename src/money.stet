// Sums of money, which are whole gourdes or whole dollars.

pub type Amount = Int where 1 <= it <= 1_000_000_000, "Enter a whole amount, from 1 to a billion."
pub type Currency = gourdes | dollars

pub data Money { amount: Amount, currency: Currency }
