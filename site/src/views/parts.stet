// Small pieces that several screens use.
import icons { Icon }
import ../rules/figures { Money }
import ../rules/summary { Status }
import ../store
import ./words

// A difference in a table, where a dash is easier to pass over than a zero.
pub view Amount(amount: Money) {
  if amount == 0 { <span class="muted">"–"</span> } else { {words.signed(amount)} }
}

pub view StatusBadge(status: Status) {
  <span
    class="badge"
    class.danger={status == :reopened}
    class.warning={status == :open}
    class.success={status == :explained}
  >
    {status.label}
  </span>
}

// The top of a dialog or a sheet.
pub view DialogHeader(children: view(), on.close) {
  <header class="dialog-header">
    <hgroup>children()</hgroup>
    <button type="button" class="ghost icon" aria-label="Close" on.click={on.close()}>
      <Icon name={icons.x}/>
    </button>
  </header>
}

pub view NothingToCompare() {
  <div class="empty">
    <Icon name={icons.scale}/>
    if store.has_both_statements {
      <h1>"These lists can't be compared"</h1>
      <p>
        "Carrying them takes a holding past a trillion, in shares or in value. A price, a trade or a split is probably wrong."
      </p>
      <a class="button" href="/activity">"Check the trades and events"</a>
    } else {
      <h1>"There's nothing to compare yet"</h1>
      <p>"This needs a statement from the manager, and one from the custodian."</p>
      <a class="button primary" href="/statements">"Load the statements"</a>
    }
  </div>
}
