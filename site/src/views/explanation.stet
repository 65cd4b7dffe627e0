// One part of a difference, with the controls that accept it or take that back.
import icons { Icon }
import time { Date }
import ../rules/reconcile { Holding }
import ../rules/review { Verdict, is_overdue, is_routine, max_days_to_settle }
import ../rules/summary { Finding, kind_of }
import ../store
import ./words

pub view Explanation(holding: Holding, finding: Finding, verdict: Verdict, reviewed_on: Date) {
  part = verdict.part

  <li class="explanation is-{verdict.standing.name} kind-{kind_of(part.cause).name}" tabindex="-1">
    <h3>{words.title(part.cause)} <span>{words.signed(part.amount)}</span></h3>
    <p>{words.cause(finding, verdict, reviewed_on)}</p>
    if verdict.is_explained() {
      <Accepted verdict={verdict} on.withdraw={store.withdraw(holding.code, part)}/>
    } else {
      <AcceptForm holding={holding} verdict={verdict} reviewed_on={reviewed_on}/>
    }
  </li>
}

view Accepted(verdict: Verdict, on.withdraw) {
  if not verdict.note.is_empty() { <blockquote>{verdict.note}</blockquote> }
  <div class="row">
    <span class="standing">
      <Icon name={icons.check}/>
      match verdict.part.cause {
        :unsettled(_) if verdict.standing == :confirmed => "Confirmed as settled"
        :unsettled(trade) => "Accepted until {words.settlement(trade)}"
        else => "Accepted"
      }
    </span>
    <button class="link" on.click={on.withdraw()}>"Withdraw"</button>
  </div>
}

view AcceptForm(holding: Holding, verdict: Verdict, reviewed_on: Date) {
  var was_refused = false

  live note = store.reason(holding.code, verdict.part)
  live is_late = is_overdue(verdict.part.cause, reviewed_on)
  live needs_reason = not is_routine(holding, verdict.part, store.fund.tolerance, reviewed_on)

  fn accept() {
    store.accept(holding, verdict.part) catch _ { @was_refused = true }
  }

  if verdict.standing == :reopened {
    <p class="standing">
      <Icon name={icons.alarm_clock}/>"The timing explanation has expired, so this has reopened."
    </p>
  }
  <form on.submit={accept()}>
    <input
      aria-label="Reason"
      placeholder={
        if @is_late {
          "How do you know that it settled?"
        } else if @needs_reason {
          "Your reason for accepting this"
        } else {
          "A note, if you want one"
        }
      }
      value={@note}
      on.input={store.type_reason(holding.code, verdict.part, value)}
    />
    <button>
      if @is_late { "Confirm as settled" } else { "Accept" }
    </button>
  </form>
  if @was_refused and @needs_reason and @note.is_blank() {
    <p class="danger" role="alert">
      if @is_late {
        "Its settlement date has passed, so say how you know that it settled."
      } else if verdict.part.cause is :unsettled(_) {
        "It settles more than {max_days_to_settle} days after it was dealt, so it needs a reason in writing."
      } else if verdict.part.cause == :missing {
        "No trade or event accounts for this, so it needs a reason in writing."
      } else {
        "This is more than {store.fund.tolerance}% of the holding's value, so it needs a reason in writing."
      }
    </p>
  }
}
