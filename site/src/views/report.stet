// The trustees' summary, laid out as a paper. It draws only from a Summary, so a closed month's
// reads as it did on the day.
import time { Date }
import ../rules/figures { Money }
import ../rules/news { Named, News }
import ../rules/review { Verdict, explained, remainder }
import ../rules/summary { Finding, Drift, Kind, Summary, Totals }
import ../store
import ./parts { Amount }
import ./words

pub view Report(summary: Summary) {
  <article class="report">
    <header>
      <p>{store.fund.name}</p>
      <h2>"Reconciliation of holdings at {words.long_day(summary.date)}"</h2>
      <p>
        "For the trustees. Explanations are as they stood on {words.long_day(summary.reviewed_on)}."
      </p>
    </header>
    <p class="conclusion">{conclusion(summary)}</p>
    <h3>"The two lists"</h3>
    <TotalsTable summary={summary}/>
    if not summary.findings.is_empty() {
      <h3>"Why they differ"</h3>
      <KindsTable summary={summary}/>
    }
    <Findings
      id="open"
      title="Open, and carried into next month"
      findings={summary.open()}
      is_open
      reviewed_on={summary.reviewed_on}
    />
    <Findings
      id="explained"
      title="Explained"
      findings={summary.findings.filter(has_explanation)}
      is_open={false}
      reviewed_on={summary.reviewed_on}
    />
    if not summary.cleared.is_empty() {
      <h3>"No longer open since last month"</h3>
      <ul class="findings" id="cleared">
        for position, finding in summary.cleared key position {
          <li>
            <h4>{finding.name} <span>"was {words.signed(finding.remainder)}"</span></h4>
            for at, drift in summary.drifts.filter(it => it.position == position) key at {
              <p class="danger">{words.drift(drift)}</p>
            }
          </li>
        }
      </ul>
    }
    <Drifts drifts={summary.drifts.filter(it => it.position is none)}/>
    <MatchNews news={summary.news}/>
    <footer><span>"Secretary"</span><span>"Chair of trustees"</span><span>"Date"</span></footer>
  </article>
}

// These are of holdings that aren't listed as no longer open.
view Drifts(drifts: List<Drift>) {
  if drifts.is_empty() { return }
  <h3>"Changed since shares were missing last month"</h3>
  <ul class="findings" id="drifts">
    for at, drift in drifts key at {
      <li><h4>{drift.name}</h4><p class="danger">{words.drift(drift)}</p></li>
    }
  </ul>
}

view MatchNews(news: News) {
  if news == News {} { return }
  <h3>"Changes to the matched codes"</h3>
  <ul class="findings" id="matched">
    if news.by_code > 0 {
      <li>
        <p>
          "{news.by_code.with_noun("new match fits", "new matches fit")} by code, as a SEDOL fits its ISIN."
        </p>
      </li>
    }
    for at, link in news.made key at {
      <li><p>"{named(link.first)} was matched with {named(link.second)}."</p></li>
    }
    for at, link in news.taken_out key at {
      <li><p>"{named(link.first)} was taken out of its match with {named(link.second)}."</p></li>
    }
  </ul>
}

fn named(it: Named) -> Text { words.code(it.code, it.name) }

fn has_explanation(finding: Finding) -> Bool { finding.verdicts.any(it => it.is_explained()) }

fn conclusion(summary: Summary) -> Text {
  if summary.findings.is_empty() {
    return "The manager and the custodian agree about every holding."
  }

  difference = summary.difference()
  overall = if difference == 0 {
    "The manager's total equals the custodian's, though some holdings differ."
  } else {
    "The manager's total is {words.money(difference.abs())} {if difference > 0 { "above" } else { "below" }} the custodian's."
  }

  open = summary.open().size
  if open == 0 { return "{overall} Every difference has been explained." }
  verb = if open == 1 { "has" } else { "have" }
  unexplained = "Of {summary.holding_count.with_noun("holding", "holdings")}, {open} {verb} a difference that isn't explained, worth {words.money(summary.at_stake())} in all"
  if summary.at_stake() == summary.remainder.abs() { return "{overall} {unexplained}." }
  "{overall} {unexplained}, or {words.money(summary.remainder.abs())} when those that go opposite ways are set off."
}

view TotalsTable(summary: Summary) {
  <table class="figures" id="totals">
    <thead>
      <tr>
        <th>"List"</th>
        <th>"As stated"</th>
        <th>"Later trades and events"</th>
        <th>"At {words.day(summary.date)}"</th>
      </tr>
    </thead>
    <tbody>
      <TotalsRow label="Manager" totals={summary.manager}/>
      <TotalsRow label="Custodian" totals={summary.custodian}/>
      <SumRow
        class="total"
        label="Difference"
        first={summary.manager.stated - summary.custodian.stated}
        second={summary.manager.movement() - summary.custodian.movement()}
      />
    </tbody>
  </table>
}

view TotalsRow(label: Str, totals: Totals) {
  <tr>
    <th scope="row">"{label}, {words.day(totals.listed_on)}"</th>
    <td>{words.money(totals.stated)}</td>
    <td><Amount amount={totals.movement()}/></td>
    <td>{words.money(totals.carried)}</td>
  </tr>
}

view KindsTable(summary: Summary) {
  <table class="figures" id="kinds">
    <thead>
      <tr><th>"Cause"</th><th>"Explained"</th><th>"Unexplained"</th><th>"Difference"</th></tr>
    </thead>
    <tbody>
      for kind in Kind.all {
        verdicts = summary.verdicts_of(kind)
        if verdicts.is_empty() { continue }
        <SumRow label={kind.label} first={explained(verdicts)} second={remainder(verdicts)}/>
      }
      <SumRow class="total" label="In all" first={summary.explained} second={summary.remainder}/>
    </tbody>
  </table>
}

view SumRow(label: Str, first: Money, second: Money, ...tr) {
  <tr ...>
    <th scope="row">{label}</th>
    <td><Amount amount={first}/></td>
    <td><Amount amount={second}/></td>
    <td><Amount amount={first + second}/></td>
  </tr>
}

// Lists the open parts of each finding, or else the explained ones.
pub view Findings(
  id: HtmlName,
  title: Str,
  findings: List<Finding>,
  is_open: Bool,
  reviewed_on: Date,
) {
  if findings.is_empty() { return }
  <h3>{title}</h3>
  <ul class="findings" id={id}>
    for finding in findings {
      <li>
        <h4>
          {finding.name} <span>
            {words.signed(if is_open { finding.remainder } else { finding.explained })}
          </span>
        </h4>
        verdicts = finding.verdicts.filter(it => it.is_explained() != is_open)
        for position, verdict in verdicts key position {
          <p class.danger={verdict.standing == :reopened}>
            {account(finding, verdict, reviewed_on)}
            if verdicts.size > 1 { <span>{words.signed(verdict.part.amount)}</span> }
          </p>
        }
        if is_open and finding.open_since is some(since) {
          <p>"Open since {words.long_day(since)}."</p>
        }
        if is_open and not finding.follow_up.is_blank() {
          <p class="follow-up">{finding.follow_up}</p>
        }
      </li>
    }
  </ul>
}

fn account(finding: Finding, verdict: Verdict, reviewed_on: Date) -> Text {
  cause = words.cause(finding, verdict, reviewed_on)
  match verdict.standing {
    :reopened => "Reopened. {cause}"
    :confirmed => "{cause} Confirmed as settled: {verdict.note}"
    else => if verdict.note.is_empty() { cause } else { "{cause} {verdict.note}" }
  }
}
