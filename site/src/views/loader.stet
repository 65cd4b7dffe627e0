// The dialog that takes a file or pasted rows, and lets her say which column is which. What the
// rows mean is up to its `preview`.
import browser
import icons { Icon }
import uploads
import widgets/dialog
import ../reading/columns { Field }
import ../reading/files { FileKind }
import ../reading/sheet { Layout, Sheet }
import ../store
import ./parts { DialogHeader }

const max_file_bytes = 5_000_000

// `sample` is a file that shows the form that's wanted.
pub view Loader(title: Str, kind: FileKind, sample: Str, preview: view(Sheet, Text), on.close) {
  var sheet: Sheet? = none
  var source = ""
  var pasted = ""
  var problem = ""

  fn open_text(text: Str, name: Str) {
    @problem = ""
    @sheet = kind.sheet(text, store.fund.currency) catch e {
      @problem = e.message
      return
    }

    @source = name
  }

  action open_file(file: File) {
    restart if running

    if Files.size(file) > max_file_bytes {
      @problem = "That file is over 5 MB, which is too large for a statement."
    } else if await Files.read_bytes(file) is some(bytes) and text_of(bytes) is some(text) {
      open_text(text, Files.name(file))
    } else {
      @problem =
        "That isn't a text file. Save it as CSV first, or copy its rows and paste them here."
    }
  }

  <dialog.AlertDialog class="loader" aria-label={title} on.close={on.close()}>
    <DialogHeader on.close={on.close()}>
      <h2>{title}</h2>
      if @sheet is not none {
        <p>
          "From {@source}. " <button class="link" on.click={@sheet = none}>"Choose again"</button>
        </p>
      }
    </DialogHeader>
    if @sheet is some(sheet) {
      <Columns headings={sheet.headings} fields={kind.fields()} layout={edit sheet.layout}/>
      if sheet.doubtful_number() is some(number) {
        <MarkQuestion number={number} layout={edit sheet.layout}/>
      } else {
        preview(sheet, @source)
      }
    } else {
      <uploads.DropZone class="empty" on.files={if value.first() is some(file) { open_file(file) }}>
        <Icon name={icons.file_spreadsheet}/>
        <p>"Drop a CSV file here. It stays in this browser."</p>
        <uploads.FileButton
          class="primary"
          accept=".csv,.tsv,.txt"
          multiple={false}
          on.files={for file in value { open_file(file) }}
        >
          "Choose a file"
        </uploads.FileButton>
      </uploads.DropZone>
      if not @problem.is_empty() { <p class="alert danger" role="alert">{@problem}</p> }
      <form on.submit={open_text(@pasted, "pasted rows")}>
        <label>
          "Or paste rows from a spreadsheet, with their headings"
          <textarea
            class="pasted"
            placeholder={kind.fields().map(field => field.label).join(", ")}
            value={edit @pasted}
          ></textarea>
        </label>
        <footer>
          <button
            type="button"
            class="ghost"
            on.click={Files.download(File([sample], "sample.csv"))}
          >
            "Download a sample"
          </button>
          <button disabled={@pasted.is_blank()}>"Read these rows"</button>
        </footer>
      </form>
    }
  </dialog.AlertDialog>
}

// Excel on Windows doesn't save CSV as UTF-8 unless it's asked to. What it does save is near enough
// to Latin-1, apart from the euro sign.
fn text_of(bytes: [u8]) -> Text? {
  if bytes.has(0) or bytes.starts_with("%PDF") { return none }
  if bytes.utf8() is some(text) { return text }
  bytes.map(byte => if byte == 0x80 { Text("€") } else { "{Char(byte)}" }).join("")
}

view Columns(headings: List<Text>, fields: List<Field>, edit layout: Layout) {
  fn choose(field: Field, column: Int?) {
    if column is some(chosen) {
      @layout.columns[field] = chosen
    } else {
      _ = @layout.columns.swap_remove(field)
    }
  }

  has_figures = fields.any(field => field.is_number())

  <fieldset class="column-choices">
    <legend>
      "Which column is which." if has_figures { " Dates are read with the day first." }
    </legend>
    for field in fields {
      <label>
        {field.label}
        <select value={@layout.columns.get(field)} on.change={choose(field, value)}>
          <option value="">"None"</option>
          for column, heading in headings key column {
            <option value={column}>
              if heading.is_empty() { "Column {column + 1}" } else { {heading} }
            </option>
          }
        </select>
      </label>
    }
  </fieldset>
  if not has_figures { return }
  <label>
    <input
      type="checkbox"
      checked={@layout.has_decimal_comma == true}
      on.change={@layout.has_decimal_comma = checked}
    />
    "Numbers have a decimal comma, as in 1.234,56"
  </label>
}

view MarkQuestion(number: Str, edit layout: Layout) {
  <div class="alert warning" role="alert">
    <div class="stack">
      <p>"This file's numbers can be read in two ways. What does {number} mean?"</p>
      <div class="row">
        <button on.click={@layout.has_decimal_comma = true}>
          "Decimal comma: it's {number.replace(".", "").replace(",", ".")}"
        </button>
        <button on.click={@layout.has_decimal_comma = false}>
          "No decimal comma: it's {number.replace(",", "")}"
        </button>
      </div>
    </div>
  </div>
}

pub view Problems(problems: List<Text>) {
  if problems.is_empty() { return }
  <div class="alert danger" role="alert">
    <div>
      <p>
        "Nothing can be loaded until every row can be read. Check the columns above, or mend the file."
      </p>
      <ul class="problems">
        for problem in problems[..min(5, problems.size)] { <li>{problem}</li> }
        if problems.size > 5 { <li>"And {problems.size - 5} more."</li> }
      </ul>
    </div>
  </div>
}
