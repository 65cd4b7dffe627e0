// The screen that lists the trades and company events, and what each did to the two lists.
import fields
import icons { Icon }
import time { Date }
import extra/data_table
import widgets/menus
import ../reading/movements { Sort }
import ../rules/activity { Movement, Trade, clashes }
import ../rules/gap { Cause }
import ../rules/statement { Party }
import ../store
import ./layout { Layout }
import ./recording { MoveForm, MovementForm, MovementLoader }
import ./words

type Adding = form(Sort) | file(Sort)

view TradesAndEvents() at "/activity" in Layout {
  var adding: Adding? = none

  <title>"Trades and events · {store.fund.name}"</title>
  <header>
    <hgroup>
      <h1>"Trades and events"</h1>
      <p>"Each is applied once, in date order, and only to a list that's too early to show it."</p>
    </hgroup>
    <div class="row">
      <menus.Menu>
        view label() { <Icon name={icons.plus}/>"Enter one" }
        <menus.MenuItem on.click={@adding = :form(:trades)}>"A trade"</menus.MenuItem>
        <menus.MenuItem on.click={@adding = :form(:events)}>"A split or merger"</menus.MenuItem>
      </menus.Menu>
      <button on.click={@adding = :file(:events)}><Icon name={icons.upload}/>"Load events"</button>
      <button class="primary" on.click={@adding = :file(:trades)}>
        <Icon name={icons.upload}/>"Load trades"
      </button>
    </div>
  </header>
  <MovementsTable/>
  if store.has_both_statements {
    <p><a class="button" href="/">"Next: the differences"<Icon name={icons.arrow_right}/></a></p>
  }
  match @adding {
    some(:form(sort)) => <MovementForm sort={sort} on.close={@adding = none}/>
    some(:file(sort)) => <MovementLoader sort={sort} on.close={@adding = none}/>
    none => {}
  }
}

table Treatment | label: Str {
  unknown       | "–"
  included      | "Already on it"
  applied       | "Applied"
  not_held      | "Not held"
  unsettled     | "Not yet settled"
  overlooked    | "Should be on it"
  later         | "Too recent"
  repeated      | "Counted once"
  clashing      | "Clashes with another"
}

live uncounted = store.fund.activity.uncounted(store.naming)
live events = store.fund.activity.events()

fn treatment(recorded: Movement, party: Party) -> Treatment {
  if recorded is :event(event) and @uncounted.has(recorded) {
    return if @events.any(it => clashes(it, event, store.naming)) { :clashing } else { :repeated }
  }

  movement = recorded.under(store.naming)
  found = store.reconciliation else return :unknown
  listed_on = store.fund.statement(party)?.date else return :unknown
  if movement.booked_on(party) <= listed_on {
    return if is_overlooked(movement, party) { :overlooked } else { :included }
  }

  if found.ledger(party).steps.first_where(step => step.movement == movement) is some(step) {
    return if step.changes.is_empty() { :not_held } else { :applied }
  }

  if movement.booked_on(:manager) <= found.date { :unsettled } else { :later }
}

fn is_overlooked(movement: Movement, party: Party) -> Bool {
  cause: Cause = match movement {
    :trade(trade) => if party == :custodian { :unsettled(trade) } else { return false }
    :event(event) => :unbooked(event, party)
  }

  @blamed.has(cause)
}

live blamed = Set.of((store.summary?.verdicts() else []).map(verdict => verdict.part.cause))

data Row {
  position: Int,
  date: Date,
  name: Text,
  code: Text,
  what: Text,
  settles: Date?,
  manager: Treatment,
  custodian: Treatment,
}

Row is fields.Fields

live movements = store.fund.activity.movements.sorted_by(movement => movement.turn(:manager))

fn row_of(position: Int, movement: Movement) -> Row {
  code = movement.code()
  Row {
    position,
    date: movement.booked_on(:manager),
    name: store.holding_name(code),
    code,
    what: words.movement(movement),
    settles: if movement is :trade(trade) { trade.settles } else { none },
    manager: treatment(movement, :manager),
    custodian: treatment(movement, :custodian),
  }
}

view MovementsTable() {
  // The reference of the trade whose date is being moved.
  var moving: Text? = none

  live rows = List.filled_by(@movements.size, position => row_of(position, @movements[position]))
  live columns = [
    data_table.column("date", "Date"),
    data_table.column("name", "Holding", cell_class: "wrap", also_shows: ["code"]),
    data_table.column("what", "What happened", cell_class: "wrap"),
    data_table.column("settles", "Settles"),
    data_table.column("manager", "Manager's list", searchable: false),
    data_table.column("custodian", "Custodian's list", searchable: false),
    data_table.actions_column("Remove"),
  ]
  live table = data_table.table(@rows, row => "{row.code} {row.date} {row.what}", @columns)

  <data_table.DataTable
    table={@table}
    label="Trades and events"
    id="movements"
    empty="There are none yet. Load those from a few weeks before the statements onwards."
  >
    view cell(row, field) {
      match field {
        "date" => "{words.day(row.date)}"
        "name" => <div class="titled">
          {row.name} if row.name != row.code { <small>{row.code}</small> }
        </div>
        "what" => "{row.what}"
        "settles" => if @movements.get(row.position) is some(:trade(trade)) {
          <Settles trade={trade} on.move={@moving = trade.reference}/>
        }
        "manager" => <TreatmentBadge treatment={row.manager}/>
        "custodian" => <TreatmentBadge treatment={row.custodian}/>
        else => <button
          class="ghost icon"
          aria-label="Remove {row.what} in {row.code}"
          on.click={store.remove(@movements[row.position])}
        >
          <Icon name={icons.trash_2}/>
        </button>
      }
    }
  </data_table.DataTable>
  if @moving is some(reference)
      and store.fund.activity.trades().first_where(it => it.reference == reference) is some(trade) {
    <MoveForm key={reference} trade={trade} on.close={@moving = none}/>
  }
}

view Settles(trade: Trade, on.move) {
  <span class="settles">
    {words.day(trade.settles)}
    <button
      class="ghost icon small"
      aria-label="Move {trade.reference}'s settlement date"
      data-tip="Move this date"
      on.click={on.move()}
    >
      <Icon name={icons.pencil}/>
    </button>
  </span>
}

view TreatmentBadge(treatment: Treatment) {
  match treatment {
    :applied => <span class="badge primary">{treatment.label}</span>
    :unsettled | :not_held => <span class="badge warning">{treatment.label}</span>
    :overlooked | :clashing => <span class="badge danger">{treatment.label}</span>
    else => <span class="muted">{treatment.label}</span>
  }
}
