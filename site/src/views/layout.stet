// The frame around every screen.
import icons { Icon }
import widgets/tooltips
import ../store

pub view Layout(children: view()) {
  <div class="shell">
    <header>
      <a class="brand" href="/"><Icon name={icons.scale}/><span>{store.fund.name}</span></a>
      <div class="row">
        <button class="ghost" disabled={not store.can_undo} on.click={store.undo_change()}>
          <Icon name={icons.undo_2}/>"Undo"
        </button>
      </div>
    </header>
    <main class="flow">children()</main>
    <tooltips.Tooltips/>
  </div>
}
