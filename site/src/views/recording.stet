// The dialogs that add trades and events, and move settlement dates, from a file or by hand.
import text_search
import time { Date }
import widgets/combobox
import widgets/dialog
import widgets/toasts
import ../example/example
import ../reading/columns { Field }
import ../reading/entry { Entry }
import ../reading/movements { Sort, read_movement, read_movements }
import ../reading/sheet { Sheet }
import ../rules/activity { BeforeDealing, Move, Movement, Trade }
import ../rules/fund { AlreadyBooked }
import ../store
import ./loader { Loader, Problems }
import ./parts { DialogHeader }
import ./words

pub view MovementLoader(sort: Sort, on.close) {
  <Loader
    title={if sort == :trades { "Trades" } else { "Splits and mergers" }}
    kind={:movements(sort)}
    sample={if sort == :trades { example.trades_november } else { example.events }}
    on.close={on.close()}
  >
    view preview(sheet, _) {
      <Preview sort={sort} sheet={sheet} on.load={on.close()}/>
    }
  </Loader>
}

view Preview(sort: Sort, sheet: Sheet, on.load) {
  live reading = read_movements(sheet, sort)
  live tally = store.fund.activity.tally(@reading.items, store.naming)
  live problems = @reading.problems
    + @tally.conflicts.map(known => conflict(known))
    + store.fund.already_booked(@tally.new_dates()).map(found => words.already_booked(found))
  live counted = if sort == :trades {
    @tally.added.size.with_noun("trade", "trades")
  } else {
    @tally.added.size.with_noun("event", "events")
  }

  live moved = @tally.moves.size.with_noun("date", "dates")

  // What the button says, and what's said once it has been pressed.
  live wording = if @tally.moves.is_empty() {
    ("Add {@counted}", "Added {@counted}.")
  } else if @tally.added.is_empty() {
    ("Move {@moved}", "Moved {@moved}.")
  } else {
    ("Add {@counted} and move {@moved}", "Added {@counted} and moved {@moved}.")
  }

  fn load() {
    toasts.show(@wording.1, kind: :success)
    store.record(copy @tally)
    on.load()
  }

  <Problems problems={@problems}/>
  if not @problems.is_empty() { return }
  for note in @reading.notes { <p class="alert">{note}</p> }
  if @tally.repeats > 0 {
    <p class="alert">
      "{@tally.repeats.with_noun("row repeats", "rows repeat")} what has been recorded, and won't be counted again."
    </p>
  }
  <ul class="trail" id="preview">
    for Move { trade, to } in @tally.moves key trade.reference {
      <li>
        <time>{words.day(trade.dealt)}</time>
        <strong>
          "{words.trade(trade)}: settlement moves from {words.day(trade.settles)} to {words.day(to)}"
        </strong>
        <span>{trade.code}</span>
      </li>
    }
    for position, movement in @tally.added key position {
      <li>
        <time>{words.day(movement.booked_on(:manager))}</time>
        <span>{words.movement(movement)}</span>
        <span>{movement.code()}</span>
      </li>
    }
  </ul>
  <form class="load" on.submit={load()}>
    <button class="primary" disabled={@tally.added.is_empty() and @tally.moves.is_empty()}>
      {@wording.0}
    </button>
  </form>
}

fn conflict(known: Movement) -> Text {
  "This clashes with {known.code()}: {words.movement(known)}, on {words.day(known.booked_on(:manager))}. Remove whichever is wrong."
}

// The form's text goes through the same reader as a file's rows.
pub view MovementForm(sort: Sort, on.close) {
  var texts: Map<Field, Text> =
    Map.of([(Field.side, "Buy"), (Field.event, "Split")], pair => (pair.0, Text(pair.1)))
  var problem = ""

  live title = if sort == :trades { "Enter a trade" } else { "Enter a split or merger" }
  live is_merger = @texts.get(:event) == "Merger"

  fn add() {
    var entry = Entry { texts: @texts }
    if not @is_merger { entry.texts[:new_code] = "" }
    movement = read_movement(entry, sort) catch e {
      @problem = e.message
      return
    }

    tally = store.fund.activity.tally([movement], store.naming)
    if tally.added.is_empty() {
      @problem = if tally.conflicts.first() is some(known) {
        conflict(known)
      } else if tally.moves.first() is some(move) {
        conflict(:trade(move.trade))
      } else {
        "That has been recorded already."
      }

      return
    }

    store.record(tally)
    on.close()
  }

  <dialog.AlertDialog aria-label={@title} on.close={on.close()}>
    <DialogHeader on.close={on.close()}><h2>{@title}</h2></DialogHeader>
    <form on.submit={add()} on.input={@problem = ""}>
      <div class="pairs">
        <CodeField field={:code} codes={store.names.keys()} texts={edit @texts}/>
        if sort == :trades {
          <TextField field={:reference} texts={edit @texts}/>
          <Choice field={:side} options={["Buy", "Sell"]} texts={edit @texts}/>
          <TextField field={:quantity} inputmode="decimal" texts={edit @texts}/>
          <TextField field={:dealt} type="date" texts={edit @texts}/>
          <TextField field={:settles} type="date" texts={edit @texts}/>
          <TextField
            field={:amount}
            inputmode="decimal"
            placeholder="Optional, in {store.fund.currency}"
            texts={edit @texts}
          />
        } else {
          <Choice field={:event} options={["Split", "Merger"]} texts={edit @texts}/>
          <TextField field={:gets} inputmode="decimal" placeholder="2" texts={edit @texts}/>
          <TextField field={:gives} inputmode="decimal" placeholder="1" texts={edit @texts}/>
          <TextField field={:date} type="date" texts={edit @texts}/>
          if @is_merger {
            <CodeField field={:new_code} codes={store.names.keys()} texts={edit @texts}/>
          }
        }
      </div>
      if sort == :events {
        <small class="muted">"The date is the first day of dealing in the new shares."</small>
      }
      if not @problem.is_empty() { <p class="alert danger" role="alert">{@problem}</p> }
      <footer><button class="primary">"Add"</button></footer>
    </form>
  </dialog.AlertDialog>
}

pub view MoveForm(trade: Trade, on.close) {
  var date: Date? = trade.settles
  var problem = ""

  fn move() {
    chosen = @date else {
      @problem = "Enter the new date."
      return
    }

    store.move_trade(trade.reference, chosen) catch e {
      @problem = match e {
        BeforeDealing(_) => "A trade can't settle before it's dealt."
        AlreadyBooked(found) => words.already_booked(found)
      }

      return
    }

    on.close()
  }

  <dialog.AlertDialog aria-label="Move a settlement date" on.close={on.close()}>
    <DialogHeader on.close={on.close()}><h2>"Move a settlement date"</h2></DialogHeader>
    <form on.submit={move()} on.input={@problem = ""}>
      <p>{words.dates(trade)}</p>
      <label>"Settlement date" <input type="date" autofocus value={edit @date}/></label>
      if not @problem.is_empty() { <p class="alert danger" role="alert">{@problem}</p> }
      <footer><button class="primary">"Move"</button></footer>
    </form>
  </dialog.AlertDialog>
}

view TextField(field: Field, edit texts: Map<Field, Text>, ...input) {
  <label>
    {field.label} <input value={@texts.get(field) else ""} on.input={@texts[field] = value} .../>
  </label>
}

view Choice(field: Field, options: List<Text>, edit texts: Map<Field, Text>) {
  <label>
    {field.label}
    <select value={@texts.get(field) else ""} on.change={@texts[field] = value}>
      for option in options { <option value={option}>{option}</option> }
    </select>
  </label>
}

// Suggests some codes, but takes any code, since a purchase may be a new one.
pub view CodeField(field: Field, codes: List<Text>, edit texts: Map<Field, Text>) {
  live typed = Text(@texts.get(field) else "")
  live matches = codes.filter(code => text_search.contains("{code} {name_of(code)}", @typed))

  <label>
    {field.label}
    <combobox.Combobox
      text={@typed}
      options={@matches[..min(50, @matches.size)]}
      no_options=""
      autofocus={field == :code}
      on.input={@texts[field] = value}
      on.pick={@texts[field] = value}
    >
      view row(code) {
        if store.names.has(code) { "{code} · {name_of(code)}" } else { {code} }
      }
    </combobox.Combobox>
  </label>
}

fn name_of(code: Str) -> Text { store.names.get(code) else "" }
