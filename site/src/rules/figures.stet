// The numbers on a statement, and the few sums that are done with them. All of them are exact
// decimals, and each sum that rounds says how.
part proofs/figures

// An amount in the fund's own currency.
pub type Money = Decimal(2)

// A number of shares or units. Pooled funds count theirs in fractions.
pub type Quantity = Decimal(4)

pub type Price = Decimal(8)

// How much of the fund's currency one unit of another currency is worth.
pub type Rate = Decimal(10)

// No holding comes near these limits, and they leave room to add up thousands that do.
pub const max_money: Money = 1_000_000_000_000
pub const max_quantity: Quantity = 1_000_000_000_000

// A figure has passed one of the limits above.
pub data TooLarge {}

// The whole number that's nearest to `top` ÷ `bottom`. A half goes away from zero.
pub spec fn nearest(top: Int, bottom: Int) -> Int {
  opaque

  require bottom > 0
  claim -bottom <= 2 * (result * bottom - top) <= bottom

  if top < 0 { -((bottom - 2 * top) / (2 * bottom)) } else { (bottom + 2 * top) / (2 * bottom) }
}

// What one share is worth, according to one list.
pub data Quote { currency: Text, price: Price, rate: Rate }

// Quantity × price is taken to four places, and that × the rate to the nearest penny.
pub spec fn at_quote(quantity: Quantity, quote: Quote) -> Money {
  opaque

  claim if quantity == 0 { result == 0 }

  in_own_currency = nearest(quantity.units * quote.price.units, 100_000_000)
  Money.units(nearest(in_own_currency * quote.rate.units, 1_000_000_000_000))
}

// Returns quantity × price × rate, to the nearest penny.
pub fn worth(quantity: Quantity, quote: Quote) -> Money {
  claim if succeeds { result == at_quote(quantity, quote) }
  claim if succeeds { -max_money <= result <= max_money }
  claim if quantity == 0 { succeeds and result == 0 }

  in_own_currency = quantity.mul(quote.price, :half_up) else fail TooLarge {}
  pennies = in_own_currency.units.mul_div(quote.rate.units, 1_000_000_000_000, :half_up)
    else fail TooLarge {}
  if pennies < -max_money.units or pennies > max_money.units { fail TooLarge {} }
  Money.units(pennies)
}

// So much money for each share. It's kept as `amount` for every `shares`, so that only a total is
// ever rounded.
pub data PerShare { amount: Money = 0, shares: Quantity = 0 }

// Amount × quantity ÷ shares, to the nearest penny.
pub spec fn pro_rata(amount: Money, shares: Quantity, quantity: Quantity) -> Money {
  opaque

  // All of the shares have all of the amount, and none of them have none of it.
  claim if quantity == shares and shares != 0 { result == amount }
  claim if quantity == 0 or shares == 0 { result == 0 }

  if shares == 0 { return 0 }
  if shares < 0 {
    return Money.units(nearest(amount.units * -quantity.units, -shares.units))
  }

  Money.units(nearest(amount.units * quantity.units, shares.units))
}

pub spec fn PerShare.on(self, quantity: Quantity) -> Money { pro_rata(@amount, @shares, quantity) }

// Returns the portion of this many shares, to the nearest penny. An amount that's for no shares
// gives them nothing.
pub fn PerShare.portion(self, quantity: Quantity) -> Money {
  claim if succeeds { result == @on(quantity) }
  claim succeeds == (-max_money <= @on(quantity) <= max_money)
  claim if quantity == 0 { succeeds and result == 0 }

  if quantity == 0 or @shares == 0 { return 0 }
  (top, bottom) = if @shares < 0 { (-quantity, -@shares) } else { (quantity, @shares) }
  found = @amount.mul_div_decimal(top, bottom, :half_up) else fail TooLarge {}
  if found < -max_money or found > max_money { fail TooLarge {} }
  found
}

// The most that rounding can add to a part's value: threepence, and a penny more for each 100 of
// the exchange rate.
pub spec fn rounding_at(quote: Quote) -> Money {
  Money.units(3 + max(quote.rate.units, -quote.rate.units) / 1_000_000_000_000)
}

pub fn add_quantities(a: Quantity, b: Quantity) -> Quantity {
  claim if succeeds { result == a + b }

  within_limit(a.checked_add(b))
}

fn within_limit(quantity: Quantity?) -> Quantity {
  found = quantity else fail TooLarge {}
  if found < -max_quantity or found > max_quantity { fail TooLarge {} }
  found
}

pub type Term = Int where 1 <= it <= 1_000_000, "Enter a whole number from 1 to 1,000,000."

// The terms of a split or a merger: `gets` new shares for every `gives` old ones.
pub data Ratio { gets: Term, gives: Term }

pub fn Ratio.inverse(self) -> Ratio { Ratio { gets: @gives, gives: @gets } }

// Quantity × gets ÷ gives, to four places.
pub spec fn Ratio.exchanged(self, quantity: Quantity) -> Quantity {
  opaque

  claim if quantity == 0 { result == 0 }

  Quantity.units(nearest(quantity.units * @gets, @gives))
}

// Fractions of a share are kept, since what is done with them varies from one event to the next.
pub fn Ratio.new_quantity(self, quantity: Quantity) -> Quantity {
  claim succeeds == (-max_quantity <= @exchanged(quantity) <= max_quantity)
  claim if succeeds { result == @exchanged(quantity) }

  within_limit(quantity.mul_div(@gets, @gives, :half_up))
}

pub fn Ratio.new_per_share(self, per_share: PerShare) -> PerShare {
  PerShare { ..per_share, shares: @new_quantity(per_share.shares) }
}

pub fn Ratio.new_quote(self, quote: Quote) -> Quote {
  Quote { ..quote, price: quote.price.mul_div(@gives, @gets, :half_up) else fail TooLarge {} }
}

test "a holding is worth its quantity times its price times its rate" {
  expect worth(1_200, Quote { currency: "USD", price: 41.25, rate: 0.7874 }) == 38_976.30
  expect worth(-3, Quote { currency: "GBP", price: 0.335, rate: 1 }) == -1.01
}

test "a portion is rounded once, to the nearest penny" {
  third = PerShare { amount: 1, shares: 3 }
  expect (third.portion(1), third.portion(-2), third.portion(3_000_000)) == (0.33, -0.67, 1_000_000)
  expect PerShare { amount: 0.01, shares: -2 }.portion(-1) == 0.01
}

test "a figure beyond the limits is refused" {
  expect PerShare { amount: 1.01, shares: 1 }.portion(max_quantity) fails TooLarge {}
  expect worth(max_quantity, Quote { currency: "GBP", price: 1.01, rate: 1 }) fails TooLarge {}
  expect add_quantities(max_quantity, 1) fails TooLarge {}
  expect Ratio { gets: 2, gives: 1 }.new_quantity(max_quantity) fails TooLarge {}
}

test "a split raises the quantity and lowers the price" {
  ratio = Ratio { gets: 3, gives: 2 }
  expect ratio.new_quantity(1_001) == 1_501.5
  expect ratio.new_quote(Quote { currency: "GBP", price: 10, rate: 1 }).price == 6.66666667
}
