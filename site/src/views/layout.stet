// The frame around every screen.
import icons { Icon }
import router
import widgets/dialog
import widgets/toasts
import widgets/tooltips
import ../store
import ./fund_menu { FundDialogs, FundMenu, save_backup, start_new_fund }

pub view Layout(children: view()) {
  <div class="shell">
    <header>
      <a class="brand" href="/"><Icon name={icons.scale}/><span>{store.fund.name}</span></a>
      <nav>
        <a href="/statements" aria-current={current("statements")}>
          <Icon name={icons.files}/>"Statements"
        </a>
        <a href="/activity" aria-current={current("activity")}>
          <Icon name={icons.arrow_left_right}/>"Trades and events"
        </a>
        <a href="/matches" aria-current={current("matches")}><Icon name={icons.link}/>"Matches"</a>
        <a href="/" aria-current={current("")}><Icon name={icons.diff}/>"Differences"</a>
        <a href="/summary" aria-current={current("summary")}>
          <Icon name={icons.scroll_text}/>"Summary"
        </a>
      </nav>
      <div class="row">
        <button class="ghost" disabled={not store.can_undo} on.click={store.undo_change()}>
          <Icon name={icons.undo_2}/>"Undo"
        </button>
        <FundMenu/>
      </div>
    </header>
    <main class="flow"><Notice/>children()</main>
    <FundDialogs/>
    <dialog.ConfirmDialog/>
    <tooltips.Tooltips/>
    <toasts.ToastList/>
  </div>
}

view Notice() {
  // The toast about a failed save can be dismissed, and doesn't come back for later ones.
  if store.is_unsaved {
    <div class="alert danger unsaved off-paper" role="alert">
      <p>
        "This browser has no room for your latest changes, and they'll be lost when the page is closed."
      </p>
      <button class="small" on.click={save_backup()}>"Save a backup now"</button>
    </div>
  }
  if store.is_unreadable {
    <p class="alert danger" role="alert">
      "The fund that was saved in this browser can't be read, so this is the example. If you have a backup, restore it from the menu."
    </p>
  } else if store.fund.is_example {
    <div class="example off-paper">
      <p>
        <strong>"This fund is invented. "</strong>
        "Its manager and its custodian each list what it owns, and this page finds out why the lists differ."
      </p>
      <button class="small" on.click={start_new_fund()}>"Start your own fund"</button>
    </div>
  }
}

fn current(screen: Str) -> Literal? {
  if (router.segments().first() else "") == screen { "page" } else { none }
}
