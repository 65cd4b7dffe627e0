// The matches that are suggested, above the differences that they would change.
import fields
import icons { Icon }
import extra/data_table
import ../rules/matches { Pair }
import ../rules/statement { Party }
import ../store
import ./words

data Row { code: Text, other_code: Text, is_by_code: Bool }

Row is fields.Fields

fn rows_of(pairs: [Pair], is_by_code: Bool) -> List<Row> {
  pairs.map(((code, other_code)) => Row { code, other_code, is_by_code })
}

pub view Suggested() {
  var problem = ""

  live found = store.fund.suggestions()
  live rows = rows_of(@found.by_code, true) + rows_of(@found.by_likeness, false)
  live columns = [
    data_table.column("code", "This code", cell_class: "wrap"),
    data_table.column("other_code", "May be", cell_class: "wrap"),
    data_table.column("is_by_code", "Suggested"),
    data_table.actions_column("Accept", width: 88),
  ]
  live table = data_table.table(@rows, row => "{row.code} {row.other_code}", @columns)

  // The message would be out of date once anything has changed.
  task forget_the_problem {
    restart on store.fund

    @problem = ""
  }

  fn join(pairs: [Pair]) {
    store.join(pairs) catch clash { @problem = words.clash(clash) }
  }

  if @rows.is_empty() { return }
  <div class="card suggested">
    <header>
      <hgroup>
        <h2>"Codes that may be one security"</h2>
        <p>"Nothing is matched until you accept it."</p>
      </hgroup>
      if not @found.by_code.is_empty() {
        <button on.click={join(copy @found.by_code)}>
          <Icon name={icons.link}/>
          "Accept {@found.by_code.size.with_noun("match", "matches")} by code"
        </button>
      }
    </header>
    if not @problem.is_empty() { <p class="alert danger" role="alert">{@problem}</p> }
    <data_table.Table table={@table} label="Suggested matches" id="suggested">
      view cell(row, field) {
        match field {
          "code" => <Candidate code={row.code}/>
          "other_code" => <Candidate code={row.other_code}/>
          "is_by_code" => if row.is_by_code { "By code" } else { "By likeness" }
          else => <button
            class="small"
            aria-label="Match {row.code} with {row.other_code}"
            on.click={join([(row.code, row.other_code)])}
          >
            "Match"
          </button>
        }
      }
    </data_table.Table>
    if @table.page_count > 1 { <data_table.Footer table={@table}/> }
  </div>
}

// A code, with what the statements say under it, so that she can judge the suggestion.
view Candidate(code: Text) {
  <div class="titled">
    {words.code(code, store.names.get(code) else "")}
    for party in Party.all {
      lines = (store.fund.statement(party)?.lines else []).filter(line => line.code == code)
      if lines.is_empty() { continue }
      <small>
        "{party.label}: {words.shares(lines.sum(line => line.quantity))}, worth {words.money(lines.sum(line => line.value))}"
      </small>
    }
  </div>
}
