// The screen for the trustees' summary, where it's printed or downloaded.
import browser
import csv
import icons { Icon }
import ../rules/summary { Summary, kind_of }
import ../store
import ./layout { Layout }
import ./parts { NothingToCompare }
import ./report { Report }
import ./words

view TrusteesSummary() at "/summary" in Layout {
  <title>"Trustees' summary · {store.fund.name}"</title>
  if store.summary is some(summary) {
    <header class="off-paper">
      <hgroup>
        <h1>"Trustees' summary"</h1><p>"This is a draft until the month is closed."</p>
      </hgroup>
      <div class="row"><Exports summary={summary}/></div>
    </header>
    <Report summary={summary}/>
  } else {
    <NothingToCompare/>
  }
}

view Exports(summary: Summary) {
  <button on.click={Files.download(File([as_csv(summary)], "differences-{summary.date}.csv"))}>
    <Icon name={icons.download}/>"Download CSV"
  </button>
  <button on.click={Window.print()}><Icon name={icons.printer}/>"Print"</button>
}

// There's a row for each part, so the amounts add up to the whole difference.
fn as_csv(summary: Summary) -> Text {
  var out = csv.Writer.for_people(',')
  out.write_row([
    "Code", "Name", "Cause", "Quantity", "Amount", "Standing", "Open since", "Details", "Note",
  ])
  for finding in summary.findings {
    for verdict in finding.verdicts {
      is_open = not verdict.is_explained()
      out.write_row([
        finding.code,
        finding.name,
        kind_of(verdict.part.cause).title,
        "{verdict.part.quantity}",
        "{verdict.part.amount}",
        verdict.standing.name,
        if is_open { "{finding.open_since else summary.date}" } else { "" },
        words.cause(verdict, summary.reviewed_on),
        if is_open { finding.follow_up } else { verdict.note },
      ])
    }
  }

  // Excel needs this mark to read the file as UTF-8.
  "\u{feff}{out.take_text()}"
}
