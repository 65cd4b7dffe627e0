// The menu and the dialogs that are about the fund as a whole.
import browser
import icons { Icon }
import json
import router
import uploads
import widgets/dialog
import widgets/menus
import widgets/toasts
import ../example/example
import ../rules/fund { Currency, Fund }
import ../rules/review { Tolerance }
import ../store
import ./parts { DialogHeader }

type Asking = new_fund | settings | backup

var asking: Asking? = none

pub fn start_new_fund() { @asking = :new_fund }

pub view FundMenu() {
  <menus.Menu class="ghost icon" aria-label="Fund">
    view label() { <Icon name={icons.ellipsis}/> }
    <menus.MenuItem on.click={@asking = :settings}>"Settings"</menus.MenuItem>
    <menus.MenuItem on.click={save_backup()}>"Save a backup"</menus.MenuItem>
    <menus.MenuItem on.click={@asking = :backup}>"Restore a backup"</menus.MenuItem>
    <menus.MenuItem on.click={start_new_fund()}>"Start a new fund"</menus.MenuItem>
    <menus.MenuItem on.click={replace_fund(example.november())}>
      "Start the example afresh"
    </menus.MenuItem>
  </menus.Menu>
}

pub view FundDialogs() {
  match @asking {
    some(:new_fund) => <Details is_new/>
    some(:settings) => <Details is_new={false}/>
    some(:backup) => <Restore/>
    none => {}
  }
}

pub fn save_backup() {
  Files.download(File([json.encode(store.fund)], "holdings-{store.today}.json"))
}

// The browser keeps one fund, so it asks before replacing any but the untouched example.
action replace_fund(next: Fund) {
  skip if running

  @asking = none
  if store.fund != example.november() {
    detail =
      "This browser keeps one fund. To keep this one and its closed months, save a backup first."
    if not await dialog.confirm(
      "Replace {store.fund.name}?",
      detail: detail,
      accept: "Replace it",
      is_destructive: true,
    ) {
      return
    }
  }

  store.change(it => it = next)
  if store.has_both_statements { router.push("/") } else { router.push("/statements") }
}

view Details(is_new: Bool) {
  var name: Text = if is_new { "" } else { store.fund.name }
  var currency: Text = store.fund.currency
  var tolerance: Tolerance? = store.fund.tolerance
  var problem = ""

  live title = if is_new { "Start a new fund" } else { "Settings" }

  fn save() {
    (named, code, percent) =
      (Text(@name.trim()), Currency.of(@currency.trim().upper_ascii()), @tolerance)
    if named.is_empty() {
      @problem = "Give the fund a name."
    } else if code is some(valid_code) and percent is some(valid_percent) {
      if is_new {
        return replace_fund(Fund { name: named, currency: valid_code, tolerance: valid_percent })
      }

      store.change(it => (it.name, it.tolerance) = (named, valid_percent))
      @asking = none
    } else {
      @problem = if code is none {
        "A currency is three letters, such as GBP."
      } else {
        "Enter a tolerance from 0 to 10."
      }
    }
  }

  <dialog.AlertDialog aria-label={@title} on.close={@asking = none}>
    <DialogHeader on.close={@asking = none}><h2>{@title}</h2></DialogHeader>
    <form on.submit={save()} on.input={@problem = ""}>
      <label>"Name of the fund" <input autofocus value={edit @name}/></label>
      <div class="pairs">
        <label>
          "Currency" <input maxlength="3" disabled={not is_new} value={edit @currency}/>
        </label>
        <label>"Tolerance, in %" <input inputmode="decimal" value={edit @tolerance}/></label>
      </div>
      <small class="muted">
        "A difference in price, exchange rate or accrual, an event that isn't booked, or a fraction of a share needs a written reason if it's more than the tolerance, as a share of the holding's value. The currency is fixed once the fund has started."
      </small>
      if not @problem.is_empty() { <p class="alert danger" role="alert">{@problem}</p> }
      <footer>
        <button class="primary">
          if is_new { "Start" } else { "Save" }
        </button>
      </footer>
    </form>
  </dialog.AlertDialog>
}

view Restore() {
  action restore(file: File) {
    restart if running

    text = await Files.read_text(file)
    if json.try_decode<Fund>(text else "") is some(restored) {
      replace_fund(restored)
    } else {
      toasts.show("That isn't a backup from this page.", kind: :error)
    }
  }

  <dialog.Dialog aria-label="Restore a backup" on.close={@asking = none}>
    <DialogHeader on.close={@asking = none}><h2>"Restore a backup"</h2></DialogHeader>
    <uploads.DropZone class="empty" on.files={if value.first() is some(file) { restore(file) }}>
      <p>"Drop a backup here. It takes the place of the fund that's open."</p>
      <uploads.FileButton
        accept=".json"
        multiple={false}
        on.files={for file in value { restore(file) }}
      >
        "Choose a file"
      </uploads.FileButton>
    </uploads.DropZone>
  </dialog.Dialog>
}
