// The main screen: how far apart the two lists are, and why.
import icons { Icon }
import router
import ../rules/review { max_days_to_settle }
import ../rules/summary { Summary }
import ../store
import ./causes { Causes }
import ./dates { Dates }
import ./holding { HoldingSheet }
import ./holdings_table { HoldingsTable }
import ./layout { Layout }
import ./parts { NothingToCompare }
import ./suggested { Suggested }
import ./words

view Differences(holding: Text = "") at "/" in Layout {
  <title>"Differences · {store.fund.name}"</title>

  if store.summary is none { <NothingToCompare/> }

  found = store.reconciliation else return
  summary = store.summary else return

  <header>
    <hgroup>
      <h1>"Differences at {words.long_day(summary.date)}"</h1>
      <p>{progress(summary)}</p>
    </hgroup>
    <AcceptRoutine count={store.fund.routine_parts(found, store.today).size}/>
  </header>
  <Sums summary={summary}/>
  <Suggested/>
  <div class="overview">
    <div class="card"><h2>"What the difference is made of"</h2><Causes summary={summary}/></div>
    <div class="card"><h2>"Dates"</h2><Dates summary={summary}/></div>
  </div>
  <HoldingsTable found={found} summary={summary}/>
  if found.holdings.first_where(it => it.code == store.naming.head(holding)) is some(chosen) {
    <HoldingSheet
      key={holding}
      holding={chosen}
      found={found}
      summary={summary}
      on.close={router.return_to("/")}
    />
  }
}

// Once nothing routine is left, this points to the next step.
view AcceptRoutine(count: Int) {
  if count == 0 {
    <a class="button" href="/summary">
      "Next: the trustees' summary"<Icon name={icons.arrow_right}/>
    </a>
    return
  }

  <button
    class="primary"
    data-tip="Trades that settle within {max_days_to_settle} days of dealing, and other differences within {store.fund.tolerance}% of a holding's value"
    on.click={store.accept_routine()}
  >
    <Icon name={icons.check_check}/>
    "Accept {count.with_noun("routine explanation", "routine explanations")}"
  </button>
}

fn progress(summary: Summary) -> Text {
  open = summary.open().size
  agreed = "{summary.agreed_count().with_commas()} of {summary.holding_count.with_noun("holding", "holdings")}"
  "Agreed: {agreed}. Explained: {(summary.findings.size - open).with_commas()}. Open: {open.with_commas()}."
}

// Reads from left to right as one sum.
pub view Sums(summary: Summary) {
  <dl class="sums">
    <div><dt>"Manager's total"</dt><dd>{words.money(summary.manager.carried)}</dd></div>
    <div class="less">
      <dt>"Custodian's total"</dt><dd>{words.money(summary.custodian.carried)}</dd>
    </div>
    <div class="equals"><dt>"Difference"</dt><dd>{words.signed(summary.difference())}</dd></div>
    <div class="equals is-explained">
      <dt>"Explained"</dt><dd>{words.signed(summary.explained)}</dd>
    </div>
    <div class="plus is-open"><dt>"Unexplained"</dt><dd>{words.signed(summary.remainder)}</dd></div>
  </dl>
}
