// The frame around every screen.
import icons { Icon }
import ../store

pub view Layout(children: view()) {
  <div class="shell">
    <header>
      <a class="brand" href="/"><Icon name={icons.scale}/><span>{store.fund.name}</span></a>
    </header>
    <main class="flow">children()</main>
  </div>
}
