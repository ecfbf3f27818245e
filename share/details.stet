// What a deal is about, apart from the rounds that are bargained in it.
import time

// A form shows the message that follows each `where`.
pub type Name = Text
  where not it.is_blank() and it.char_count() <= 80, "Enter a name of up to 80 characters."

pub table Currency | code: Str | symbol: Str {
  usd              | "USD"     | "$"
  eur              | "EUR"     | "€"
  gbp              | "GBP"     | "£"
}

pub data Details {
  partner: Name,
  title: Name,
  currency: Currency,
  starts: time.Date,
  ends: time.Date,
} where starts <= ends, "The period can't end before it starts."
