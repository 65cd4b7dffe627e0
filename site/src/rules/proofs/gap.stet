part of gap

// A step from one rounded value to the next is worth the shares between them, but for rounding.
proof fn steps_are_fair(from: Quantity, shares: Quantity, manager: Position, custodian: Position) {
  spec step =
    value_of_shares(from + shares, manager, custodian) - value_of_shares(from, manager, custodian)
  claim -rounding_at(custodian.quote)
    <= step - value_of_shares(shares, manager, custodian)
    <= rounding_at(custodian.quote)

  spec holder = if custodian.quantity == 0 { manager } else { custodian }
  lots_add_up(from, shares, custodian.quote, holder.per_share.amount, holder.per_share.shares)
  lots_add_up(
    from,
    shares,
    custodian.quote,
    holder.value - at_quote(holder.quantity, holder.quote),
    holder.quantity,
  )
}
