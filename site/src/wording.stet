// How figures and verdicts are written.
import locale
import ../../share/changes { Ground, Move, Verdict }
import ../../share/details { Currency, Details }
import ../../share/terms { Direction, Money, Rate, Side }
import ./bidi { isolate }

pub table Measure | noun: Str   | title: Str {
  margin          | "margin"    | "Margin"
  net_value       | "net value" | "Net value"
}

pub fn money(amount: Money, currency: Currency) -> Text {
  sign = if amount < 0 { "−" } else { "" }
  "{sign}{currency.symbol}{amount.abs().text().with_commas()}"
}

pub fn signed(amount: Money, currency: Currency) -> Text {
  if amount > 0 { "+{money(amount, currency)}" } else { money(amount, currency) }
}

pub fn margin(amount: Money?, currency: Currency) -> Text {
  amount.map(it => money(it, currency)) else "No margin"
}

pub fn cost(value: Rate?) -> Text { value.map(rate) else "No cost" }

// Carriers quote four places, and more only if they're needed.
pub fn rate(value: Rate) -> Text {
  text = value.text()
  text.strip_suffix("00") else text.strip_suffix("0") else text
}

pub fn route(destination: Str, direction: Direction) -> Text {
  "{isolate(destination)} ({direction.label.lower_ascii()})"
}

pub fn period(details: Details) -> Text {
  "{locale.date(details.starts)} to {locale.date(details.ends)}"
}

pub table whose_offer(made_by: Side) -> Str {
  :us      => "Our offer"
  :partner => "Their offer"
}

pub fn what_changed(move: Move) -> Text {
  match move.change {
    :added(line) => "Added: {line.minutes.with_commas()} min at {rate(line.rate)}"
    :dropped(line) => "Dropped: {line.minutes.with_commas()} min at {rate(line.rate)}"
    :kept(was, now) if move.cause is :rate => "Rate {rate(was.rate)} → {rate(now.rate)}"
    :kept(was, now) => "Minutes {was.minutes.with_commas()} → {now.minutes.with_commas()}"
  }
}

pub table headline(verdict: Verdict, made_by: Side) -> Str {
  :stood_still     | _        => "Nobody gave ground"
  :conceded        | :partner => "They gave ground"
  :conceded        | :us      => "We gave ground"
  :partly_canceled | :partner => "Their concession is partly canceled"
  :partly_canceled | :us      => "Our concession is partly canceled"
  :canceled        | :partner => "Their concession is canceled"
  :canceled        | :us      => "Our concession is canceled"
  :hardened        | :partner => "They only asked for more"
  :hardened        | :us      => "We only asked for more"
}

pub fn explanation(ground: Ground, made_by: Side, measure: Measure, currency: Currency) -> Text {
  who = if made_by is :partner { "They" } else { "We" }
  given = money(ground.given_by(made_by), currency)
  won = money(ground.won_by(made_by), currency)
  match ground.verdict(made_by) {
    :stood_still if measure is :margin => "Every line's margin is what it was."
    :stood_still => "Every line is worth what it was."
    :conceded => "{who} gave {given}, and took nothing back."
    :hardened => "{who} took {won}, and gave nothing for it."
    :partly_canceled | :canceled =>
      "{who} gave {given} but took back {won}, so {outcome(ground.shift(), measure, currency)}."
  }
}

fn outcome(shift: Money, measure: Measure, currency: Currency) -> Text {
  if shift == 0 { return "the {measure.noun} hasn't moved" }
  "we're {money(shift.abs(), currency)} {if shift > 0 { "better" } else { "worse" }} off"
}

expect rate(0.11) == "0.1100" and rate(0.01235) == "0.01235" and rate(10.000001) == "10.000001"
expect money(-499_999_995_000_000.01, :eur) == "−€499,999,995,000,000.01"
expect signed(0, :gbp) == "£0.00" and signed(0.05, :usd) == "+$0.05"
