// Everything that's saved about a fund: the month in hand, and those that have been closed. This
// file loads the statements and compares them, and each of the fund's other jobs is in fund/.
import json { Json }
import time { Date }
import ./activity { Activity, BeforeDealing, Clash, Event, Movement, NewDates, Trade, are_same }
import ./background { Background }
import ./bookings { Bookings }
import ./clues { max_days_unbooked }
import ./drift { drifts_of, suspects_in }
import ./figures { Money }
import ./gap { Cause, Part }
import ./matches { Matches, Pair }
import ./news { Link, News, link, news_of }
import ./reconcile { Holding, Reconciliation, common_date, names_of, reconcile }
import ./review {
  Acceptance, Review, Tolerance, Verdict, allowance_of, is_routine, is_same_part, is_slow,
}
import ./shortfalls { Shortfalls }
import ./statement { Counts, Line, Party, Statement }
import ./suggestions { Suggestions, suggest }
import ./summary { Drift, Finding, Summary, Totals, judge }

part fund/accepting
part fund/bringing_forward
part fund/closing
part fund/looking_back
part fund/matching
part fund/moving
part fund/removing
part fund/reopening
part fund/summarizing
part proofs/fund

pub type Currency = Text where it.size == 3 and it.bytes.all(byte => byte is 'A'..='Z')

// `review_date` is the day that she chose for judging explanations, in place of today. The review
// is kept under the codes that the holdings are shown under, and follows them when they change.
pub data Month {
  manager: Statement? = none,
  custodian: Statement? = none,
  review: Review = Review {},
  follow_ups: Map<Text, Text> = Map(),
  review_date: Date? = none,

  // The matches that the month began with, and the codes that have been taken out since.
  opening_matches: Matches = Matches(),
  taken_out: List<Link> = [],
}

// Explanations can't be judged on a day before the one that the lists are carried to.
fn Month.reviewed_on(self, today: Date) -> Date {
  chosen = @review_date else today
  max(chosen, max(@manager?.date else chosen, @custodian?.date else chosen))
}

pub data Fund {
  name: Text,
  currency: Currency,
  tolerance: Tolerance = 0.5,
  is_example: Bool = false,
  activity: Activity = Activity(),
  matches: Matches = Matches(),
  month: Month = Month {},
  closed: List<Summary> = [],
  removed: List<Bookings> = [],

  // The working papers of the month that was closed last, in case it has to be reopened.
  last_month: Month? = none,

  // What that month's lists were checked against, if the month before it had shares missing.
  earlier_counts: Map<Party, Counts> = Map(),
}

pub Fund is Json

pub fn Fund.statement(self, party: Party) -> read Statement? {
  if party == :manager { @month.manager } else { @month.custodian }
}

// A statement belongs to a month that has been closed.
pub data AlreadyClosed { up_to: Date }

pub fn Fund.load(edit self, party: Party, take statement: Statement) {
  claim fails == ((old @closed).last() is some(last) and statement.date <= last.date)
  claim if fails { identical(self, old self) }
  claim if succeeds { @month.review == (old @month).review.under(@naming()) }
  claim if succeeds and party == :manager {
    self == Fund {
      ..old self,
      month: Month { ..old @month, manager: statement, review: @month.review },
    }
  }

  claim if succeeds and party == :custodian {
    self == Fund {
      ..old self,
      month: Month { ..old @month, custodian: statement, review: @month.review },
    }
  }

  if @closed.last() is some(last) and statement.date <= last.date {
    fail AlreadyClosed { up_to: last.date }
  }

  if party == :manager { @month.manager = statement } else { @month.custodian = statement }
  @month.review = @month.review.under(@naming())
}

pub fn Fund.unload(edit self, party: Party) {
  if party == :manager { @month.manager = none } else { @month.custodian = none }
}

// Returns none until both statements have been loaded.
pub fn Fund.reconciliation(self) -> Reconciliation? {
  claim if succeeds {
    (result is none) == (@month.manager is none or @month.custodian is none)
  }

  // It's just what it would be if every file had used one code for each security.
  claim if succeeds and @month.manager is some(manager) and @month.custodian is some(custodian) {
    result == reconcile(
      manager.under(@naming()),
      custodian.under(@naming()),
      @counted(),
      @background(max(manager.date, custodian.date)),
    )
  }

  claim if succeeds and result is some(found) { found.holdings.all_distinct(it => it.code) }

  // A list is never said to have overlooked what a closed month showed that it had booked.
  claim if succeeds and result is some(found) {
    every holding in found.holdings {
      every part in holding.parts {
        every movement in @counted().movements {
          if part.cause.blames(movement, found.date) { not @was_booked(movement, @naming()) }
        }
      }
    }
  }

  naming = @naming()
  (manager, custodian) = (try @month.manager, try @month.custodian)
  background = @background(common_date(manager, custodian))
  reconcile(manager.under(naming), custodian.under(naming), @counted(), background)
}
