// Small pieces that several screens use.
import ../rules/figures { Money }
import ../rules/summary { Status }
import ./words

// A difference in a table, where a dash is easier to pass over than a zero.
pub view Amount(amount: Money) {
  if amount == 0 { <span class="muted">"–"</span> } else { {words.signed(amount)} }
}

pub view StatusBadge(status: Status) {
  <span
    class="badge"
    class.danger={status == :reopened}
    class.warning={status == :open}
    class.success={status == :explained}
  >
    {status.label}
  </span>
}
