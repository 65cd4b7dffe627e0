// What's already known when two lists are compared: what earlier months showed, and which trades
// the secretary has accepted. It changes no list, and only helps to choose the cause of a gap.
import ./activity { Movement, Trade }
import ./shortfalls { Shortfalls }

pub data Background {
  // What closed months showed on both lists, which can't be why they differ now.
  booked: Set<Movement> = Set(),

  // The shares that were missing last month.
  shortfalls: Shortfalls = Map(),

  // The trades that last month's summary showed, whether or not she accepted them.
  unsettled_last_month: List<Trade> = [],

  // The trades that have had a timing explanation, last month or in this one.
  once_explained: List<Trade> = [],
}
