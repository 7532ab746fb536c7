// Amounts of material. They're exact decimals, so no sum is ever off by a rounding error.

pub type Mg = Decimal(2)

// What someone may enter as one amount.
pub type Amount = Mg where 0 < it <= 10_000_000, "Enter an amount from 0.01 mg to 10,000,000 mg."

// What a bottle or a batch has. Because of this type, nobody can take more than there is.
pub type Stock = Mg where it >= 0
