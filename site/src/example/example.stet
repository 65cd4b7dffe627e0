// An invented fund for a first visit. Its files go through the same readers as anyone's.
import ../reading/holdings
import ../reading/movements { Sort }
import ../reading/sheet { Sheet }
import ../rules/fund { Fund }
import ../rules/statement { Party, Statement }

pub const manager_november: Str = embed "manager-november.csv"
pub const custodian_november: Str = embed "custodian-november.csv"
pub const trades_november: Str = embed "trades-november.csv"
pub const events: Str = embed "events.csv"

const manager_december: Str = embed "manager-december.csv"
const custodian_december: Str = embed "custodian-december.csv"
const trades_december: Str = embed "trades-december.csv"

pub fn november() -> Fund {
  var fund = Fund { name: "Harbour Pilots' Pension Fund", currency: "GBP", is_example: true }
  {
    load(edit fund, :manager, "manager-november.csv", manager_november)
    load(edit fund, :custodian, "custodian-november.csv", custodian_november)
    record(edit fund, :trades, trades_november)
    record(edit fund, :events, events)

    // Pennant and Quarley go by two codes as well, and are left to be suggested.
    fund.join([("MORI", "JP3900000005")])
  } catch _ {
    panic("the example's files can be read")
  }

  fund
}

// Whether December is the month that the example is waiting for.
pub fn awaits_december(fund: Fund) -> Bool {
  is_empty = fund.month.manager is none and fund.month.custodian is none
  fund.is_example
    and is_empty
    and fund.closed.last() is some(last)
    and last.date.month == 11
    and last.date.year == 2026
}

pub fn load_december(edit fund: Fund) {
  if not awaits_december(fund) { return }
  {
    load(edit fund, :manager, "manager-december.csv", manager_december)
    load(edit fund, :custodian, "custodian-december.csv", custodian_december)
    record(edit fund, :trades, trades_december)
  } catch _ {
    panic("the example's files can be read")
  }
}

// The example is reviewed on its own dates, so that it looks the same whenever it's opened.
fn load(edit fund: Fund, party: Party, source: Str, text: Str) {
  table = Sheet(text, holdings.shape, fund.currency)
  date = holdings.stated_date(table) else panic("the example's files are dated")
  fund.load(party, Statement {
    source,
    date,
    lines: holdings.read_lines(table, fund.currency).items,
  })

  if party == :manager { fund.month.review_date = date }
}

fn record(edit fund: Fund, sort: Sort, text: Str) {
  for movement in movements.read_movements(Sheet(text, sort.shape(), fund.currency), sort).items {
    _ = fund.activity.record(movement)
  }
}
