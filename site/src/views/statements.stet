// The screen where the two statements are loaded.
import fields
import icons { Icon }
import router
import time { Date }
import extra/data_table
import widgets/tabs
import ../example/example
import ../reading/holdings
import ../reading/sheet { Sheet }
import ../rules/figures { Money, Price, Quantity, Rate }
import ../rules/statement { Line, Party, Statement }
import ../rules/summary { Summary }
import ../store
import ./layout { Layout }
import ./loader { Loader, Problems }
import ./report { Findings }
import ./words

view Statements() at "/statements" in Layout {
  var shown = Party.manager

  <title>"Statements · {store.fund.name}"</title>
  <header>
    <hgroup>
      <h1>"Statements"</h1>
      <p>"The two needn't have the same date. The earlier one is carried forward to the later."</p>
    </hgroup>
    if example.awaits_december(store.fund) {
      <button
        class="primary"
        on.click={
          store.change(example.load_december)
          router.push("/")
        }
      >
        "Load the example's December"
      </button>
    } else if store.has_both_statements {
      <a class="button" href="/activity">
        "Next: trades and events"<Icon name={icons.arrow_right}/>
      </a>
    }
  </header>
  <div class="columns">
    for party in Party.all { <StatementCard party={party} on.load={@shown = party}/> }
  </div>
  if not store.has_both_statements and store.fund.closed.last() is some(last) {
    <BroughtForward last={last}/>
  }
  if Party.all.any(party => store.fund.statement(party) is not none) {
    <tabs.Tabs
      id="lists"
      aria-label="Lists"
      items={Party.all}
      selected={@shown}
      on.select={@shown = value}
    >
      view label(party) { "{party.label}'s list" }
    </tabs.Tabs>
    <tabs.Panel id="lists">
      <Lines key={@shown} lines={store.fund.statement(@shown)?.lines else []}/>
    </tabs.Panel>
  }
}

view BroughtForward(last: Summary) {
  <div class="card brought">
    <p>
      "The fund is closed up to {words.long_day(last.date)}. "
      <a href="/summary/{last.date}">"Read that summary"</a>
    </p>
    <Findings
      id="brought"
      title="Brought forward"
      findings={last.carried_forward()}
      is_open
      reviewed_on={last.reviewed_on}
    />
  </div>
}

view StatementCard(party: Party, on.load) {
  var is_loading = false

  fn remove() {
    whose = party
    store.change(it => it.unload(whose))
  }

  <div class="card stack statement" id="statement-{party.name}">
    <h2>
      <Icon name={if party == :manager { icons.briefcase } else { icons.landmark }}/>{party.label}
    </h2>
    <p class="muted">
      "Counts a trade from the day that it {if party == :manager { "is dealt" } else { "settles" }}."
    </p>
    if store.fund.statement(party) is some(statement) {
      <p class="total">{words.money(statement.total())}</p>
      <p>
        "{statement.lines.size.with_noun("line", "lines")} at {words.long_day(statement.date)}, from {statement.source}"
      </p>
      <div class="row">
        <button aria-label="Replace the {party.name}'s statement" on.click={@is_loading = true}>
          "Replace"
        </button>
        <button class="ghost" aria-label="Remove the {party.name}'s statement" on.click={remove()}>
          "Remove"
        </button>
      </div>
    } else {
      <div class="row">
        <button
          class.primary={not example.awaits_december(store.fund)}
          on.click={@is_loading = true}
        >
          <Icon name={icons.upload}/>"Load the {party.name}'s statement"
        </button>
      </div>
    }
  </div>
  if @is_loading {
    sample = if party == :manager { example.manager_november } else { example.custodian_november }
    <Loader
      title="{party.label}'s statement"
      kind={:statement}
      sample={sample}
      on.close={@is_loading = false}
    >
      view preview(sheet, source) {
        <Preview
          party={party}
          sheet={sheet}
          source={source}
          on.load={
            @is_loading = false
            on.load()
          }
        />
      }
    </Loader>
  }
}

view Preview(party: Party, sheet: Sheet, source: Text, on.load) {
  var date: Date? = none
  var problem = ""

  live reading = holdings.read_lines(sheet, store.fund.currency)
  live stated_date = holdings.stated_date(sheet)

  task follow_the_columns {
    restart on @stated_date

    @date = @stated_date
  }

  fn load() {
    dated = @date else {
      @problem = "Enter the date that the statement is as at."
      return
    }

    store.load(party, Statement { source, date: dated, lines: @reading.items }) catch closed {
      @problem =
        "The fund is closed up to {words.long_day(closed.up_to)}, so this needs a later statement."
      return
    }

    on.load()
  }

  <Problems problems={@reading.problems}/>
  if not @reading.problems.is_empty() { return }
  for note in @reading.notes { <p class="alert">{note}</p> }
  <Lines lines={@reading.items} is_preview/>
  <form class="load" on.submit={load()}>
    <label>"Statement date" <input type="date" value={edit @date} on.input={@problem = ""}/></label>
    <p id="preview-total">
      "These come to " <strong>{words.money(@reading.items.sum(line => line.value))}</strong> "."
    </p>
    <button class="primary" disabled={@reading.items.is_empty()}>
      "Load {@reading.items.size.with_noun("line", "lines")}"
    </button>
    if not @problem.is_empty() { <p class="alert danger" role="alert">{@problem}</p> }
  </form>
}

data Row {
  position: Int,
  code: Text,
  name: Text,
  quantity: Quantity,
  price: Price,
  rate: Rate,
  value: Money,
}

Row is fields.Fields

fn rows_of(lines: [Line]) -> List<Row> {
  List.filled_by(lines.size, position => {
    line = lines[position]
    Row {
      position,
      code: line.code,
      name: line.name,
      quantity: line.quantity,
      price: line.quote.price,
      rate: line.quote.rate,
      value: line.value,
    }
  })
}

view Lines(lines: List<Line>, is_preview: Bool = false) {
  live columns = [
    data_table.column("code", "Code"),
    data_table.column("name", "Name", cell_class: "wrap"),
    data_table.column("quantity", "Quantity"),
    data_table.column("price", "Price"),
    data_table.column("rate", "Exchange rate"),
    data_table.column("value", "Value"),
  ]
  live table = data_table.table(rows_of(lines), row => "{row.position}", @columns)

  <data_table.Table
    table={@table}
    label="Lines"
    id={if is_preview { "preview" } else { "lines" }}
    empty="There are no lines to show."
  >
    view cell(row, field) {
      line = lines.get(row.position) else return
      match field {
        "code" => "{row.code}"
        "name" => "{row.name}"
        "quantity" => "{words.shares(row.quantity)}"
        "price" => "{words.price(line.quote)}"
        "rate" => "{words.rate(line.quote)}"
        else => "{words.money(row.value)}"
      }
    }
  </data_table.Table>
  if @table.page_count > 1 { <data_table.Footer table={@table}/> }
}
