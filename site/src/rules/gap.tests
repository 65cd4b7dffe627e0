import ./carry { nothing_at }
import ./figures { Price, Rate }

fn position(quantity: Quantity, price: Price, rate: Rate = 1, currency: Str = "USD") -> Position {
  quote = Quote { currency, price, rate }
  nothing_at(quote).holding(quantity, worth(quantity, quote))
}

test "quantity is valued at the custodian's price, and price at the custodian's rate" {
  manager = position(1_100, 21, rate: 0.82)
  custodian = position(1_000, 20, rate: 0.8)
  expect effects(manager, custodian)
    == Effects { quantity: 1_600, price: 880, currency: 462, other: 0 }
  expect divide(manager, custodian, []) == [
    Part { cause: :missing, quantity: 100, amount: 1_600 },
    Part { cause: :price(manager.quote, custodian.quote), quantity: 0, amount: 880 },
    Part { cause: :currency(manager.quote, custodian.quote), quantity: 0, amount: 462 },
  ]
}

test "a holding that agrees has no parts" {
  expect divide(position(10, 3), position(10, 3), []).is_empty()
}

test "a stated value that isn't quantity times price is a part of its own" {
  manager = position(10, 3).holding(10, 30.07)
  expect divide(manager, position(10, 3), [])
    == [Part { cause: :valuation, quantity: 0, amount: 0.07 }]
}

test "prices in two currencies are compared in the fund's" {
  expect effects(position(100, 10, rate: 0.8), position(100, 7.9, currency: "GBP"))
    == Effects { quantity: 0, price: 10, currency: 0, other: 0 }
}

test "shares that are missing are reported even if they're worth nothing" {
  expect divide(position(10, 0), position(0, 0), [])
    == [Part { cause: :missing, quantity: 10, amount: 0 }]
}
