view Page() {
  <main class="flow"><h1>"Manager and Custodian Holdings"</h1></main>
}
