// Amounts of material. They're exact decimals, so no sum is ever off by a rounding error.

pub type Mg = Decimal(2)

// What someone may enter as one amount.
pub type Amount = Mg where 0 < it <= 10_000_000, "Enter an amount from 0.01 mg to 10,000,000 mg."

// What someone may find in a bottle, which can be empty.
pub type Reading = Mg where 0 <= it <= 10_000_000, "Enter an amount from 0 mg to 10,000,000 mg."

// What a bottle or a batch has. Because of this type, nobody can take more than there is.
pub type Stock = Mg where it >= 0

// Writes an amount for a refusal, as in "1,250.5 mg". The page uses the reader's own format.
pub fn describe(amount: Stock) -> Text {
  (whole, hundredths) = ((amount.units / 100).with_commas(), amount.units % 100)
  if hundredths == 0 { return "{whole} mg" }
  if hundredths % 10 == 0 {
    "{whole}.{hundredths / 10} mg"
  } else {
    "{whole}.{hundredths.zero_pad(2)} mg"
  }
}

expect describe(0) == "0 mg" and describe(1250.5) == "1,250.5 mg" and describe(0.05) == "0.05 mg"
