// The main screen: how far apart the two lists are, and why.
import ../rules/summary { Summary }
import ../store
import ./holdings_table { HoldingsTable }
import ./layout { Layout }
import ./words

view Differences() at "/" in Layout {
  <title>"Differences · {store.fund.name}"</title>

  found = store.reconciliation else return
  summary = store.summary else return

  <header>
    <hgroup>
      <h1>"Differences at {words.long_day(summary.date)}"</h1>
      <p>{progress(summary)}</p>
    </hgroup>
  </header>
  <Sums summary={summary}/>
  <HoldingsTable found={found} summary={summary}/>
}

fn progress(summary: Summary) -> Text {
  open = summary.open().size
  agreed = "{summary.agreed_count()} of {summary.holding_count.with_noun("holding", "holdings")}"
  "Agreed: {agreed}. Explained: {summary.findings.size - open}. Open: {open}."
}

// Reads from left to right as one sum.
pub view Sums(summary: Summary) {
  <dl class="sums">
    <div><dt>"Manager's total"</dt><dd>{words.money(summary.manager.carried)}</dd></div>
    <div class="less">
      <dt>"Custodian's total"</dt><dd>{words.money(summary.custodian.carried)}</dd>
    </div>
    <div class="equals"><dt>"Difference"</dt><dd>{words.signed(summary.difference())}</dd></div>
    <div class="equals is-explained">
      <dt>"Explained"</dt><dd>{words.signed(summary.explained)}</dd>
    </div>
    <div class="plus is-open"><dt>"Unexplained"</dt><dd>{words.signed(summary.remainder)}</dd></div>
  </dl>
}
