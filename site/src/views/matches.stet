// The screen that lists every match, and where more are entered or loaded.
import fields
import icons { Icon }
import extra/data_table
import widgets/dialog
import widgets/toasts
import ../reading/pairs { read_pairs }
import ../reading/sheet { Sheet }
import ../rules/matches { Pair }
import ../store
import ./layout { Layout }
import ./loader { Loader, Problems }
import ./matching { Codes, MatchForm }
import ./parts { DialogHeader }
import ./words

const sample = "Code,Other code\n0731562,GB0007315624\nQRLY,44817\n"

type Adding = form | file

view MatchedCodes() at "/matches" in Layout {
  var adding: Adding? = none

  <title>"Matches · {store.fund.name}"</title>
  <header>
    <hgroup>
      <h1>"Matches"</h1>
      <p>"Matched codes count as one holding, in every statement, trade and event."</p>
    </hgroup>
    <div class="row">
      <button on.click={@adding = :form}><Icon name={icons.plus}/>"Enter a match"</button>
      <button class="primary" on.click={@adding = :file}>
        <Icon name={icons.upload}/>"Load pairs"
      </button>
    </div>
  </header>
  <MatchesTable/>
  match @adding {
    some(:form) => <dialog.AlertDialog aria-label="Enter a match" on.close={@adding = none}>
      <DialogHeader on.close={@adding = none}><h2>"Enter a match"</h2></DialogHeader>
      <MatchForm on.join={@adding = none}/>
    </dialog.AlertDialog>
    some(:file) => <Loader
      title="Pairs of codes"
      kind={:pairs}
      sample={sample}
      on.close={@adding = none}
    >
      view preview(sheet, _) { <Preview sheet={sheet} on.load={@adding = none}/> }
    </Loader>
    none => {}
  }
}

data Row { code: Text, name: Text, codes: Text }

Row is fields.Fields

fn codes_of(head: Text) -> List<Text> { [head] + (store.other_codes.get(head) else []) }

view MatchesTable() {
  live rows = store.other_codes.keys()
    .map(code => Row { code, name: store.holding_name(code), codes: codes_of(code).join(" ") })
  live columns = [
    data_table.column("name", "Holding", cell_class: "wrap"),
    data_table.column("codes", "Codes", cell_class: "wrap"),
  ]
  live table = data_table.table(@rows, row => row.code, @columns, default_sort: "name")

  <data_table.DataTable
    table={@table}
    label="Matches"
    id="matches"
    empty="There are none yet. Match two codes if your files use both for one security."
  >
    view cell(row, field) {
      if field == "name" { {row.name} } else { <Codes codes={codes_of(row.code)}/> }
    }
  </data_table.DataTable>
}

// Returns the pairs that join codes which aren't one yet.
fn new_among(offered: [Pair]) -> List<Pair> {
  var matches = copy store.naming, added = List<Pair>()
  for (a, b) in offered {
    if not matches.are_one(a, b) { added.push((a, b)) }
    matches.join(a, b)
  }

  added
}

fn refusals(offered: [Pair]) -> List<Text> {
  _ = store.fund.matches_with(offered) catch clash { return [words.clash(clash)] }
  []
}

view Preview(sheet: Sheet, on.load) {
  live reading = read_pairs(sheet)
  live added = new_among(@reading.items)
  live problems = if @reading.problems.is_empty() { refusals(@added) } else { @reading.problems }
  live repeats = @reading.items.size - @added.size
  live counted = @added.size.with_noun("match", "matches")

  fn load() {
    message = "Made {@counted}."
    store.join(copy @added) catch clash { return toasts.show(words.clash(clash), kind: :error) }
    toasts.show(message, kind: :success)
    on.load()
  }

  <Problems problems={@problems}/>
  if not @problems.is_empty() { return }
  for note in @reading.notes { <p class="alert">{note}</p> }
  if @repeats > 0 {
    <p class="alert">"{@repeats.with_noun("pair is", "pairs are")} one holding already."</p>
  }
  <ul class="new-pairs" id="preview">
    for position, (a, b) in @added key position { <li>"{named(a)} with {named(b)}"</li> }
  </ul>
  <form class="load" on.submit={load()}>
    <button class="primary" disabled={@added.is_empty()}>"Make {@counted}"</button>
  </form>
}

fn named(code: Str) -> Text { words.code(code, store.names.get(code) else "") }
