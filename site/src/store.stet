// The fund, which is saved in the browser, and all that follows from it. Other files can change it
// only through `change`, so every change is saved and can be undone.
import locale
import storage
import time { Date }
import extra/undo
import ./example/example
import ./rules/activity { Movement, Tally }
import ./rules/fund { Fund }
import ./rules/gap { Part }
import ./rules/matches { Pair }
import ./rules/reconcile { Holding, Reconciliation, names_of }
import ./rules/review { Acceptance }
import ./rules/statement { Line, Party, Statement }
import ./rules/summary { Summary }

var history = undo.History<Fund>.new(max_steps: 50)
var last_burst = ""

// Undo would otherwise erase what another tab has done.
live saved = storage.slot("fund", example.november(), on.outside_change: forget_history())

pub var today = current_date()

pub live fund = @saved.value
pub live is_unreadable = @saved.is_unreadable
pub live is_unsaved = @saved.has_failed
pub live can_undo = @history.can_undo()
pub live has_both_statements = @fund.month.manager is not none and @fund.month.custodian is not none

// Each security's head is the code that its holding is shown under.
pub live naming = @fund.naming()
pub live other_codes = @naming.others()

// This is also none if carrying the lists takes a figure past its limit.
pub live reconciliation: Reconciliation? = @fund.reconciliation() catch _ { none }

pub live summary: Summary? = @reconciliation.map(found => @fund.summary(found, @today))

// Each code's name, from whichever statements have been loaded.
pub live names = names_of(@fund.lines())

live holding_names =
  names_of(@fund.lines().map(line => Line { ..line, code: @naming.head(line.code) }))

// The name of the holding that a code belongs to, or else the code that it's shown under.
pub fn holding_name(code: Str) -> Text {
  @holding_names.get(@naming.head(code)) else @naming.head(code)
}

fn current_date() -> Date { locale.local_date(Clock.now()) else time.date(Clock.now()) }

// A timing explanation has to expire even if the page is left open overnight.
task follow_the_calendar {
  loop {
    await sleep(1m)
    @today = current_date()
  }
}

// Nothing is changed if `make_change` fails. Changes in a row that name the same `burst`, such as
// the keys of one note, are undone together.
pub fn change<E>(make_change: pure fn(edit Fund) fails E, burst: Str = "") fails E {
  before = @saved.change(it => {
    was = copy it
    make_change(edit it)
    was
  })

  if before == @saved.value { return }
  if burst.is_empty() or burst != @last_burst { @history.record(before) }
  @last_burst = burst
}

pub fn undo_change() {
  var restored = copy @fund
  if @history.undo(edit restored) { @saved.set(restored) }
  @last_burst = ""
}

fn forget_history() {
  @history.clear()
  @last_burst = ""
}

// The reasons that have been typed and not accepted, by their holding's code and their part.
// They're no part of the fund, so they explain nothing and aren't saved.
var reasons = Map<(Text, Part), Text>()

pub fn reason(code: Text, part: Part) -> Text { @reasons.get((code, part)) else "" }

pub fn type_reason(code: Text, part: Part, text: Text) { @reasons[(code, part)] = text }

// A reason follows its part to a matched code or a new date, and doesn't come back if the figures
// that it was for do.
task forget_stale_reasons {
  run while not @reasons.is_empty()
  restart on @reconciliation

  found = @reconciliation else return
  for (code, part), note in replace(edit @reasons, Map()) {
    typed = Acceptance { code, part, note }.under(@naming)
    holding = found.holdings.first_where(it => it.code == typed.code) else continue
    same = holding.parts.first_where(it => it.is_same_but_for_date(typed.part)) else continue
    @reasons[(holding.code, same)] = note
  }
}

// Accepts the part with whatever reason has been typed for it.
pub fn accept(holding: Holding, part: Part) {
  on = @summary?.reviewed_on else return
  note = reason(holding.code, part)
  change(it => it.month.review.accept(holding, part, note, it.tolerance, on))
  _ = @reasons.swap_remove((holding.code, part))
}

pub fn accept_routine() {
  now = @today
  change(it => it.accept_routine(now)) catch _ {
    panic("it was offered, so the lists can be compared")
  }
}

pub fn withdraw(code: Str, part: Part) { change(it => it.month.review.withdraw(code, part)) }

// The notes that have been typed and not yet saved, by their holding's code.
pub var drafts = Map<Text, Text>()

// Waits for a pause in the typing, since each save reconciles the whole fund again. It's here, and
// not in the field's view, so that it finishes even if the field has gone.
pub action follow_up(code: Text, text: Text) {
  restart if running

  @drafts[code] = text
  await sleep(400ms)
  save_drafts()
}

pub fn save_drafts() {
  for code, text in replace(edit @drafts, Map()) {
    change(it => it.month.follow_ups[code] = text, burst: "follow up {code}")
  }
}

task save_before_leaving {
  loop {
    await Window.wait_for(["pagehide", "visibilitychange"])
    save_drafts()
  }
}

// With none, the review date follows the calendar.
pub fn review_on(date: Date?) {
  change(it => it.month.review_date = date, burst: "review date")
}

pub fn load(party: Party, statement: Statement) { change(it => it.load(party, statement)) }

// It's one change, so it's saved and undone as a whole.
pub fn record(tally: Tally) {
  now = @today
  change(it => {
    it.move_trades(tally.new_dates(), now)
    for movement in tally.added { _ = it.activity.record(movement) }
  }) catch _ {
    panic("the preview has checked each move")
  }
}

pub fn move_trade(reference: Text, date: Date) {
  (dates, now) = (Map.of_pairs([(reference, date)]), @today)
  change(it => it.move_trades(dates, now))
}

pub fn remove(movement: Movement) { change(it => it.activity.remove(movement)) }

pub fn join(pairs: [Pair]) { change(it => it.join(pairs)) }

pub fn take_out(code: Text) { change(it => it.take_out(code)) }

// Does nothing if that month has gone, as when another tab has just closed it.
pub fn close_month(date: Date) {
  now = @today
  change(it => {
    found = (it.reconciliation() catch _ { none }) else return
    if found.date == date { it.close(it.summary(found, now)) }
  })
}
