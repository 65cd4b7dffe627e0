// The screen for the trustees' summary, where it's printed or downloaded, and the month is closed.
import browser
import csv
import icons { Icon }
import router
import time { Date }
import widgets/dialog
import ../rules/summary { Summary }
import ../store
import ./fund_menu { save_backup }
import ./layout { Layout }
import ./parts { NothingToCompare }
import ./report { Report }
import ./words

view TrusteesSummary() at "/summary" in Layout {
  <title>"Trustees' summary · {store.fund.name}"</title>
  if store.summary is some(summary) {
    <header class="off-paper">
      <hgroup>
        <h1>"Trustees' summary"</h1><p>"This is a draft until the month is closed."</p>
      </hgroup>
      <div class="row">
        <Exports summary={summary}/>
        <button class="primary" on.click={close_month(summary)}>
          <Icon name={icons.lock}/>"Close the month"
        </button>
      </div>
    </header>
    <Months shown={none}/>
    <Report summary={summary}/>
  } else {
    <Months shown={none}/>
    <NothingToCompare/>
  }
}

view ClosedSummary(date: Date) at "/summary/{date}" in Layout {
  <title>"Summary at {words.day(date)} · {store.fund.name}"</title>
  if store.fund.closed.first_where(it => it.date == date) is some(summary) {
    <header class="off-paper">
      <hgroup><h1>"Trustees' summary"</h1><p>"This month is closed."</p></hgroup>
      <div class="row">
        if store.fund.can_reopen() and store.fund.closed.last()?.date == date {
          <button class="ghost" on.click={reopen_month()}>"Reopen the month"</button>
        }
        if store.fund.can_remove(date) { <RemoveMonth key={date} date={date}/> }
        <Exports summary={summary}/>
      </div>
    </header>
    <Months shown={date}/>
    <Report summary={summary}/>
  } else {
    <h1>"No month was closed at {words.long_day(date)}"</h1>
    <Months shown={date}/>
  }
}

// `shown` is none for the month in hand.
view Months(shown: Date?) {
  if store.fund.closed.is_empty() { return }
  <nav class="months off-paper" aria-label="Months">
    <a href="/summary" aria-current={if shown is none { "page" }}>
      "This month"
    </a>
    for summary in reverse store.fund.closed {
      <a href="/summary/{summary.date}" aria-current={if shown == summary.date { "page" }}>
        {words.day(summary.date)}
      </a>
    }
  </nav>
}

action close_month(summary: Summary) {
  skip if running

  open = summary.open().size
  carried = if open == 0 {
    Text("No differences are open.")
  } else {
    "{open.with_noun("open difference goes", "open differences go")} into next month."
  }

  detail = "The summary is filed as it stands. {carried}"
  if await dialog.confirm(
    "Close the month at {words.long_day(summary.date)}?",
    detail: detail,
    accept: "Close and carry forward",
  ) {
    store.close_month(summary.date)
    router.push("/statements")
  }
}

action reopen_month() {
  skip if running

  if store.fund.has_new_work() {
    if not await dialog.confirm(
      "Reopen the month?",
      detail: "What you've noted or accepted since it was closed will be lost.",
      accept: "Reopen it",
      is_destructive: true,
    ) {
      return
    }
  }

  store.change(it => it.reopen())
  router.replace("/summary")
}

view RemoveMonth(date: Date) {
  var is_asking = false

  live title = "Remove the month at {words.long_day(date)}?"

  fn remove() {
    oldest = date
    store.change(it => it.remove_month(oldest))
    next = store.fund.closed.first() else return
    router.replace("/summary/{next.date}")
  }

  <button class="ghost" on.click={@is_asking = true}>"Remove the month"</button>
  if @is_asking {
    <dialog.AlertDialog aria-label={@title} on.close={@is_asking = false}>
      <h2>{@title}</h2>
      <p>
        "Its summary goes from this browser, to make room. No other month changes. To keep it, save a backup first."
      </p>
      <footer>
        <button on.click={save_backup()}><Icon name={icons.download}/>"Save a backup first"</button>
        <button autofocus on.click={@is_asking = false}>"Cancel"</button>
        <button class="danger" on.click={remove()}>"Remove it"</button>
      </footer>
    </dialog.AlertDialog>
  }
}

view Exports(summary: Summary) {
  <button on.click={Files.download(File([as_csv(summary)], "differences-{summary.date}.csv"))}>
    <Icon name={icons.download}/>"Download CSV"
  </button>
  <button on.click={Window.print()}><Icon name={icons.printer}/>"Print"</button>
}

// There's a row for each part, so the amounts add up to the whole difference.
fn as_csv(summary: Summary) -> Text {
  var out = csv.Writer.for_people(',')
  out.write_row([
    "Code", "Name", "Cause", "Quantity", "Amount", "Standing", "Open since", "Details", "Note",
  ])
  for finding in summary.findings {
    for verdict in finding.verdicts {
      is_open = not verdict.is_explained()
      out.write_row([
        finding.code,
        finding.name,
        words.title(verdict.part.cause),
        "{verdict.part.quantity}",
        "{verdict.part.amount}",
        verdict.standing.name,
        if is_open { "{finding.open_since else summary.date}" } else { "" },
        words.cause(finding, verdict, summary.reviewed_on),
        if is_open { finding.follow_up } else { verdict.note },
      ])
    }
  }

  // Excel needs this mark to read the file as UTF-8.
  "\u{feff}{out.take_text()}"
}
