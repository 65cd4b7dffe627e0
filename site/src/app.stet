// Reconciles a pension fund's two lists of investments. Each screen is in views/, the saved fund is
// in store.stet, and the accounting is in rules/.
import calls { CallError }
import ./views/activity
import ./views/differences
import ./views/layout { Layout }
import ./views/matches
import ./views/statements
import ./views/trustees

view NotFound(error: CallError) at else in Layout {
  <title>"Not found"</title>
  <h1>{error.message}</h1>
  <p><a href="/">"Go to the differences"</a></p>
}
