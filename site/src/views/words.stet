// How figures, dates and movements are written on the page.
import locale
import time { Date }
import ../rules/figures { Money, Quantity }
import ../store

pub fn money(amount: Money) -> Text {
  "{if amount < 0 { "−" } else { "" }}{locale.money(amount.abs(), store.fund.currency, decimals: 2)}"
}

// A difference always shows which way it goes.
pub fn signed(amount: Money) -> Text {
  if amount > 0 { "+{money(amount)}" } else { money(amount) }
}

pub fn shares(quantity: Quantity) -> Text {
  "{if quantity < 0 { "−" } else { "" }}{locale.number(quantity.abs(), max_decimals: 4)}"
}

pub fn day(date: Date) -> Text {
  "{date.day} {locale.month_name(date.month, short: true)} {date.year}"
}

pub fn long_day(date: Date) -> Text { "{date.day} {month(date)}" }

pub fn month(date: Date) -> Text { "{locale.month_name(date.month)} {date.year}" }
