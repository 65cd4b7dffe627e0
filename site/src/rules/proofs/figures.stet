part of figures

// Valuing two lots together or apart differs only by rounding.
pub proof fn lots_add_up(a: Quantity, b: Quantity, quote: Quote, amount: Money, shares: Quantity) {
  spec by_price = at_quote(a + b, quote) - at_quote(a, quote) - at_quote(b, quote)
  spec by_portion =
    pro_rata(amount, shares, a + b) - pro_rata(amount, shares, a) - pro_rata(amount, shares, b)
  claim -rounding_at(quote) <= by_price + by_portion <= rounding_at(quote)

  prices_add_up(a, b, quote)
  portions_add_up(a, b, amount, shares)
}

proof fn prices_add_up(a: Quantity, b: Quantity, quote: Quote) {
  spec off_by = at_quote(a + b, quote) - at_quote(a, quote) - at_quote(b, quote)
  claim 0.01 - rounding_at(quote) <= off_by <= rounding_at(quote) - 0.01

  spec price = quote.price.units
  spec slip = nearest((a + b).units * price, 100_000_000)
    - nearest(a.units * price, 100_000_000)
    - nearest(b.units * price, 100_000_000)
  prove slip == -1 or slip == 0 or slip == 1
}

proof fn portions_add_up(a: Quantity, b: Quantity, amount: Money, shares: Quantity) {
  claim -0.01
    <= pro_rata(amount, shares, a + b) - pro_rata(amount, shares, a) - pro_rata(amount, shares, b)
    <= 0.01
}

pub proof fn exchange_ignores_sign(ratio: Ratio, quantity: Quantity, opposite: Quantity) {
  require opposite == -quantity
  claim ratio.exchanged(opposite) == -ratio.exchanged(quantity)
}
