// The frame around every screen.
import icons { Icon }
import router
import widgets/dialog
import widgets/toasts
import widgets/tooltips
import ../store

pub view Layout(children: view()) {
  <div class="shell">
    <header>
      <a class="brand" href="/"><Icon name={icons.scale}/><span>{store.fund.name}</span></a>
      <nav>
        <a href="/statements" aria-current={current("statements")}>
          <Icon name={icons.files}/>"Statements"
        </a>
        <a href="/activity" aria-current={current("activity")}>
          <Icon name={icons.arrow_left_right}/>"Trades and events"
        </a>
        <a href="/" aria-current={current("")}><Icon name={icons.diff}/>"Differences"</a>
        <a href="/summary" aria-current={current("summary")}>
          <Icon name={icons.scroll_text}/>"Summary"
        </a>
      </nav>
      <div class="row">
        <button class="ghost" disabled={not store.can_undo} on.click={store.undo_change()}>
          <Icon name={icons.undo_2}/>"Undo"
        </button>
      </div>
    </header>
    <main class="flow">children()</main>
    <dialog.ConfirmDialog/>
    <tooltips.Tooltips/>
    <toasts.ToastList/>
  </div>
}

fn current(screen: Str) -> Literal? {
  if (router.segments().first() else "") == screen { "page" } else { none }
}
