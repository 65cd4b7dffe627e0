// Every holding, with its gap divided into effects. Those that need attention come first.
import fields
import extra/data_table { DataTable }
import ../rules/figures { Money }
import ../rules/reconcile { Reconciliation }
import ../rules/summary { Finding, Kind, Status, Summary, kind_of }
import ../store
import ./parts { Amount, StatusBadge }
import ./words

data Row {
  code: Text,
  other_codes: Text,
  name: Text,
  status: Status,
  reasons: Text,
  quantity: Money,
  price: Money,
  currency: Money,
  other: Money,
  difference: Money,
  remainder: Money,
  at_stake: Money,
}

Row is fields.Fields

fn rows_of(found: Reconciliation, summary: Summary) -> List<Row> {
  findings = Map.of(summary.findings, finding => (finding.code, finding))
  rows = found.holdings.map(holding => {
    finding: read Finding? = findings.get(holding.code)
    Row {
      code: holding.code,
      other_codes: (store.other_codes.get(holding.code) else []).join(" "),
      name: holding.name,
      status: finding?.status() else :agreed,
      reasons: if finding is some(known) { reasons(known) } else { "" },
      quantity: holding.effects.quantity,
      price: holding.effects.price,
      currency: holding.effects.currency,
      other: holding.effects.other,
      difference: holding.difference(),
      remainder: finding?.remainder else 0,
      at_stake: finding?.at_stake() else 0,
    }
  })

  rows.sorted_by(row => (Int(row.status), -row.at_stake, -row.difference.abs()))
}

fn reasons(finding: Finding) -> Text {
  firsts = Kind.all.filter_map(
    kind => finding.verdicts.first_where(it => kind_of(it.part.cause) == kind)?.part.cause
  )
  listed = firsts.map(cause => words.title(cause).lower_ascii()).join(", ")
  since = finding.open_since else return listed
  if finding.is_open() { "{listed} · open since {words.day(since)}" } else { listed }
}

pub view HoldingsTable(found: Reconciliation, summary: Summary) {
  live statuses = Status.all.map(it => data_table.FilterOption { value: it.name, label: it.label })
  live columns = [
    data_table.column("name", "Holding", cell_class: "wrap", also_shows: [
      "code", "other_codes", "reasons",
    ]),
    data_table.column("status", "Status", options: @statuses, cell_class: "card-top"),
    data_table.column("quantity", "Quantity effect", cell_class: "wide-only"),
    data_table.column("price", "Price effect", cell_class: "wide-only"),
    data_table.column("currency", "Currency effect", cell_class: "wide-only"),
    data_table.column("other", "Other", cell_class: "wide-only"),
    data_table.column("difference", "Difference"),
    data_table.column("remainder", "Unexplained"),
  ]
  live table = data_table.table(rows_of(found, summary), row => row.code, @columns)

  <DataTable table={@table} label="Holdings" id="holdings">
    view cell(row, field) {
      match field {
        "name" => <div class="titled">
          <a class="row-link" href="/?holding={row.code}">{row.name}</a>
          <small>
            if row.reasons.is_empty() { {row.code} } else { "{row.code} · {row.reasons}" }
          </small>
        </div>
        "status" => <StatusBadge status={row.status}/>
        "quantity" => <Amount amount={row.quantity}/>
        "price" => <Amount amount={row.price}/>
        "currency" => <Amount amount={row.currency}/>
        "other" => <Amount amount={row.other}/>
        "difference" => <strong><Amount amount={row.difference}/></strong>
        else => <Amount amount={row.remainder}/>
      }
    }
  </DataTable>
}
