// Small pieces that several screens use.
import icons { Icon }
import ../rules/figures { Money }
import ../rules/summary { Status }
import ./words

// A difference in a table, where a dash is easier to pass over than a zero.
pub view Amount(amount: Money) {
  if amount == 0 { <span class="muted">"–"</span> } else { {words.signed(amount)} }
}

pub view StatusBadge(status: Status) {
  <span
    class="badge"
    class.danger={status == :reopened}
    class.warning={status == :open}
    class.success={status == :explained}
  >
    {status.label}
  </span>
}

// The top of a dialog or a sheet.
pub view DialogHeader(children: view(), on.close) {
  <header class="dialog-header">
    <hgroup>children()</hgroup>
    <button type="button" class="ghost icon" aria-label="Close" on.click={on.close()}>
      <Icon name={icons.x}/>
    </button>
  </header>
}
