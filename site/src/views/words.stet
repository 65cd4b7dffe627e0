// How figures, dates and movements are written on the page.
import locale
import time { Date }
import ../rules/activity { Clash, Event, Movement, Trade }
import ../rules/figures { Money, Price, Quantity, Quote }
import ../rules/fund { AlreadyBooked }
import ../rules/gap { Cause }
import ../rules/review { Verdict }
import ../rules/summary { Drift, Finding }
import ../store

pub fn money(amount: Money) -> Text {
  "{if amount < 0 { "−" } else { "" }}{locale.money(amount.abs(), store.fund.currency, decimals: 2)}"
}

// A difference always shows which way it goes.
pub fn signed(amount: Money) -> Text {
  if amount > 0 { "+{money(amount)}" } else { money(amount) }
}

pub fn shares(quantity: Quantity) -> Text {
  "{if quantity < 0 { "−" } else { "" }}{locale.number(quantity.abs(), max_decimals: 4)}"
}

pub fn day(date: Date) -> Text {
  "{date.day} {locale.month_name(date.month, short: true)} {date.year}"
}

pub fn long_day(date: Date) -> Text { "{date.day} {month(date)}" }

pub fn month(date: Date) -> Text { "{locale.month_name(date.month)} {date.year}" }

pub fn price(quote: Quote) -> Text {
  currency = if quote.currency.is_empty() { Text(store.fund.currency) } else { quote.currency }
  "{decimals(quote.price)} {currency}"
}

pub fn rate(quote: Quote) -> Text { locale.number(quote.rate, max_decimals: 10) }

// Shows at least two places, and as many more as it takes.
fn decimals(value: Price) -> Text {
  if value.units % 1_000_000 == 0 {
    locale.number(value, decimals: 2)
  } else {
    locale.number(value, max_decimals: 8)
  }
}

pub fn trade(deal: Trade) -> Text {
  "{if deal.quantity > 0 { "Purchase" } else { "Sale" }} of {shares(deal.quantity.abs())} ({deal.reference})"
}

pub fn first_due(date: Date) -> Text { "first due on {day(date)}" }

pub fn settlement(deal: Trade) -> Text {
  first = deal.first_due else return day(deal.settles)
  "{day(deal.settles)} ({first_due(first)})"
}

pub fn dates(deal: Trade) -> Text {
  "{trade(deal)} was dealt on {day(deal.dealt)}, and settles on {settlement(deal)}."
}

pub fn event(change: Event) -> Text {
  terms = "{change.ratio.gets.with_commas()} for {change.ratio.gives.with_commas()}"
  if not change.is_split() {
    return "Merger of {change.code} into {change.new_code}, {terms}"
  }

  // That's a merger between matched codes.
  if change.ratio.gets == change.ratio.gives { return "Change of code, {terms}" }
  if change.ratio.gets > change.ratio.gives {
    "Split of {terms}"
  } else {
    "Consolidation of {terms}"
  }
}

pub fn movement(what: Movement) -> Text {
  match what {
    :trade(deal) => trade(deal)
    :event(change) => event(change)
  }
}

pub fn code(text: Str, name: Str) -> Text {
  if name.is_empty() { text } else { "{text} ({name})" }
}

pub fn clash(found: Clash) -> Text {
  both = [found.first, found.second].map(it => "{it.code}: {event(it)}, on {day(it.date)}")
  "These codes can't be matched, as two events would clash. {both.join(". ")}. Remove whichever is wrong."
}

pub fn already_booked(found: AlreadyBooked) -> Text {
  "{month(found.closed_on)} was closed with {trade(found.trade)} on the custodian's list, so it can't settle after {day(found.listed_on)}."
}

pub table title(of: Cause) -> Str {
  :unsettled(_)   => "Unsettled trade"
  :unbooked(_, _) => "Event not booked"
  :fraction       => "Fraction of a share"
  :price(_, _)    => "Price"
  :currency(_, _) => "Exchange rate"
  :valuation      => "Accrual or rounding"
  :missing        => "Missing"
}

// Says what one part of a difference is, in words that a trustee could follow.
pub fn cause(finding: Finding, verdict: Verdict, reviewed_on: Date) -> Text {
  part = verdict.part
  match part.cause {
    :unsettled(deal) => if deal.settles < reviewed_on {
      "{trade(deal)} was due to settle on {settlement(deal)}, and isn't on the custodian's list."
    } else {
      dates(deal)
    }
    :unbooked(change, party) =>
      "{event(change)} on {day(change.date)} isn't on the {party.name}'s list."
    :missing | :fraction => {
      has_trades = finding.verdicts.any(it => it.part.cause is :unsettled(_))
      proviso = if has_trades { ", once unsettled trades are allowed for" } else { "" }
      holds = "The custodian holds {shares(part.quantity.abs())}"
      if part.cause == :missing {
        "{holds} {if part.quantity > 0 { "fewer" } else { "more" }} than the manager reports{proviso}."
      } else {
        way = if part.quantity > 0 { "less" } else { "more" }
        "{holds} of a share {way} than the manager reports, after a split or merger{proviso}."
      }
    }
    :price(manager, custodian) =>
      "The manager's price is {price(manager)}, and the custodian's is {price(custodian)}."
    :currency(manager, custodian) => "The manager converts {manager.currency} at {rate(manager)}, and the custodian at {rate(custodian)}."
    :valuation =>
      "A stated value isn't exactly quantity × price × rate, as with accrued interest or rounding."
  }
}

pub fn drift(found: Drift) -> Text {
  list = "The {found.party.name}'s list"
  quantity = found.quantity
    else return "{list} can't be checked, as carrying its last statement takes a holding past a trillion."
  way = if quantity > 0 { "more" } else { "fewer" }
  noun = if quantity.abs() == 1 { "share" } else { "shares" }
  merged = if found.merged_into is some(name) {
    " That's in shares of {name}, after a merger."
  } else {
    ""
  }

  "{list} has {shares(quantity.abs())} {way} {noun} than the recorded trades and events account for.{merged}"
}
