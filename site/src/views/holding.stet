// One holding in full: the parts of its difference, the two lists' figures, and how each was
// carried.
import widgets/dialog
import ../rules/carry { Position }
import ../rules/figures { Money }
import ../rules/reconcile { Holding, Reconciliation }
import ../rules/statement { Party }
import ../rules/summary { Finding, Summary }
import ../store
import ./explanation { Explanation }
import ./matching { Codes, MatchForm }
import ./parts { Amount, DialogHeader, StatusBadge }
import ./words

pub view HoldingSheet(holding: Holding, found: Reconciliation, summary: Summary, on.close) {
  live finding = summary.findings.first_where(it => it.code == holding.code)

  <dialog.Sheet side={:right} class="holding" aria-label={holding.name} on.close={on.close()}>
    <DialogHeader on.close={on.close()}>
      <h2>{holding.name}</h2>
      <p class="row">{holding.code} <StatusBadge status={@finding?.status() else :agreed}/></p>
    </DialogHeader>
    if @finding is some(finding) {
      <Parts holding={holding} finding={finding} summary={summary}/>
    } else {
      <p>"The two lists agree about this holding at {words.long_day(found.date)}."</p>
    }
    <section>
      <h3>"Side by side"</h3>
      <SideBySide holding={holding}/>
    </section>
    <section>
      <h3>"How each list was carried"</h3>
      for party in Party.all {
        <Trail party={party} code={holding.code} found={found}/>
      }
    </section>
    <section>
      <h3>"Other codes"</h3>
      if store.other_codes.get(holding.code) is some(codes) {
        <Codes codes={codes}/>
      } else {
        <p class="muted">"If this security goes by another code too, match the two here."</p>
      }
      <MatchForm holding={holding.code}/>
    </section>
  </dialog.Sheet>
}

view Parts(holding: Holding, finding: Finding, summary: Summary) {
  <dl class="sums">
    <div><dt>"Difference"</dt><dd>{words.signed(finding.difference)}</dd></div>
    <div class="equals is-explained">
      <dt>"Explained"</dt><dd>{words.signed(finding.explained)}</dd>
    </div>
    <div class="plus is-open"><dt>"Unexplained"</dt><dd>{words.signed(finding.remainder)}</dd></div>
  </dl>
  if finding.is_open() and finding.open_since is some(since) {
    <p class="alert warning">"This has been open since {words.long_day(since)}."</p>
  }
  <ul class="explanations">
    for verdict in finding.verdicts key verdict.part.cause {
      <Explanation
        holding={holding}
        finding={finding}
        verdict={verdict}
        reviewed_on={summary.reviewed_on}
      />
    }
  </ul>
  if finding.is_open() {
    <FollowUp code={finding.code} saved={finding.follow_up}/>
  }
}

view FollowUp(code: Text, saved: Text) {
  <label>
    "What's being done"
    <textarea
      value={store.drafts.get(code) else saved}
      on.input={store.follow_up(code, value)}
      on.change={store.save_drafts()}
    ></textarea>
  </label>
  <small class="muted">
    "The trustees see this, and it's carried into next month with the difference."
  </small>
}

view SideBySide(holding: Holding) {
  (manager, custodian, effects) = (holding.manager, holding.custodian, holding.effects)

  <table class="figures" id="side-by-side">
    <thead>
      <tr>
        <th><span class="sr-only">"Figure"</span></th>
        <th>"Manager"</th>
        <th>"Custodian"</th>
        <th>"Effect"</th>
      </tr>
    </thead>
    <tbody>
      <Figure
        label="Quantity"
        manager={words.shares(manager.quantity)}
        custodian={words.shares(custodian.quantity)}
        effect={effects.quantity}
      />
      <Figure
        label="Price"
        manager={words.price(manager.quote)}
        custodian={words.price(custodian.quote)}
        effect={effects.price}
      />
      if manager.quote.rate != 1 or custodian.quote.rate != 1 {
        <Figure
          label="Exchange rate"
          manager={words.rate(manager.quote)}
          custodian={words.rate(custodian.quote)}
          effect={effects.currency}
        />
      }
      if effects.other != 0 {
        <Figure
          label="Other"
          manager={extra(manager)}
          custodian={extra(custodian)}
          effect={effects.other}
        />
      }
      <Figure
        label="Value"
        manager={words.money(manager.value)}
        custodian={words.money(custodian.value)}
        effect={holding.difference()}
        class="total"
      />
    </tbody>
  </table>
  if not manager.is_priced and not custodian.is_priced {
    <p class="muted">"Neither list gives a price, so this is valued at the trade's amount."</p>
  } else if not manager.is_priced or not custodian.is_priced {
    <p class="muted">"Only one list gives a price, so both are valued at it."</p>
  }
}

fn extra(position: Position) -> Text {
  words.money(position.extra() catch _ { panic("it has been valued already") })
}

view Figure(label: Str, manager: Str, custodian: Str, effect: Money, ...tr) {
  <tr ...>
    <th scope="row">{label}</th>
    <td>{manager}</td>
    <td>{custodian}</td>
    <td><Amount amount={effect}/></td>
  </tr>
}

// The quantity on one party's statement, and after each step that was applied to it.
view Trail(party: Party, code: Str, found: Reconciliation) {
  statement = store.fund.statement(party) else return
  listed =
    statement.lines.filter(line => store.naming.are_one(line.code, code)).sum(line => line.quantity)

  <ol class="trail" id="trail-{party.name}">
    <li>
      <time>{words.day(statement.date)}</time>
      <strong>"{party.label}'s statement"</strong>
      <span>{words.shares(listed)}</span>
    </li>
    for position, step in found.ledger(party).steps key position {
      change = step.changes.first_where(it => it.code == code) else continue
      <li>
        <time>{words.day(step.movement.booked_on(party))}</time>
        <span>
          {words.movement(step.movement)}
          if party == :custodian
              and step.movement is :trade(trade)
              and trade.first_due is some(date) {
            ", {words.first_due(date)}"
          }
        </span>
        <span>{words.shares(change.after)}</span>
      </li>
    }
  </ol>
}
