// Loading statements, and saving the fund.
import ./helpers { line, listed, split }
import ./review { Basis }
import ./fund/fixtures { april, move, trade_standings }

test "a closed month's statement can't be loaded again" {
  var fund = april([], [])
  expect fund.load(:manager, listed(31, [])) fails AlreadyClosed { .. }
}

test "a fund reads back as it was saved" {
  var fund = april([line("A", 150, 3)], [line("A", 100, 3)])
  _ = fund.activity.record(split("A", 2, 1, 70))
  expect json.decode<Fund>(json.encode(fund)) == fund
}

// T1 has been overdue since March, which has been removed. She has confirmed it in June.
const earlier_version: Str = embed "../saved_funds/overdue-trade.json"

test "a trade can be moved in a fund that an earlier version saved" {
  var fund = json.decode<Fund>(earlier_version)
  expect trade_standings(fund, 122) == ["confirmed"]
  move(edit fund, "T1", 20)
  expect trade_standings(fund, 122) == ["confirmed"]
  expect json.decode<Fund>(json.encode(fund)) == fund
}

// This fund has one acceptance, which an earlier version marked as expired.
const moved_after_expiry: Str = embed "../saved_funds/moved-after-expiry.json"

test "each basis of an acceptance is read and saved as the two flags that earlier versions had" {
  (flags, basis) = each(
    (`"is_confirmed":false,"has_expired":false`, Basis.accepted),
    (`"is_confirmed":false,"has_expired":true`, :expired),
    (`"is_confirmed":true,"has_expired":false`, :confirmed),
    (`"is_confirmed":true,"has_expired":true`, :confirmed_after_timing),
  )
  saved = moved_after_expiry.trim().replace(`"is_confirmed":false,"has_expired":true`, flags)
  fund = json.decode<Fund>(saved)
  expect fund.month.review.acceptances.map(it => it.basis) == [basis]
  expect json.encode(fund) == saved
}
