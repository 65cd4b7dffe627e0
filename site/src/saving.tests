// What happens when the browser has no room for the fund.
import test_tabs { BrowserTab, css, open_tab }
import ./page_helpers { accept, sums }

with test_tabs

const not_saved = "Your changes couldn't be saved on this device."
const warning = "This browser has no room for your latest changes"

// Brackley's trade has been saved, and the other routine explanations haven't.
fn after_failed_save() -> BrowserTab {
  tab = open_tab("/?holding=BRCK")
  accept(tab, "trades")
  tab.click("Close")
  expect not tab.has_text(css("body"), not_saved)
  tab.set_storage_full(true)
  tab.click("Accept 6 routine explanations")
  tab
}

test "a full store is reported, and what was saved before is still there" {
  tab = after_failed_save()
  expect tab.has_text(css("body"), not_saved) and sums(tab)[3] == "+£74,643.20"
  tab.reload()
  expect sums(tab)[3] == "+£92,700.00"
}

test "she's warned for as long as changes aren't saved, even if she dismisses the toast" {
  tab = after_failed_save()
  tab.click("Dismiss")
  expect not tab.has_text(css("body"), not_saved)
  tab.click("A day later")
  expect tab.has_text(css("body"), warning)
  tab.click("Statements")
  expect tab.has_text(css("body"), warning)
}

test "a backup has the work that couldn't be saved, even a month that was closed" {
  tab = after_failed_save()
  tab.click("Summary")
  tab.click("Close the month")
  tab.click("Close and carry forward")
  tab.click("Save a backup now")

  other = open_tab("/", browser: "another")
  other.click("Fund")
  other.click("Restore a backup")
  other.add_file("backup.json", "application/json", tab.downloads()[0].body)
  other.drop_files(css(".drop-zone p"), ["backup.json"])
  other.visit("/summary/2026-11-30")
  expect other.texts(css("#kinds .total td")) == ["+£74,643.20", "+£89,380.00", "+£164,023.20"]
}

test "once there's room, the next change saves all of the work" {
  tab = after_failed_save()
  tab.set_storage_full(false)
  tab.click("A day later")
  expect not tab.has_text(css("body"), not_saved) and not tab.has_text(css("body"), warning)
  tab.reload()
  expect sums(tab)[3] == "+£74,643.20" and tab.value("Review date") == "2026-12-01"
}

test "a change that wasn't saved can be undone" {
  tab = after_failed_save()
  tab.click("Undo")
  expect sums(tab)[3] == "+£92,700.00"
}
