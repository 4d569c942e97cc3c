// What a form does when another tab changes a record that's picked in it. Undo gives an id back,
// and another book has ids of its own, so the same id can come to mean another record.
import test_tabs { BrowserTab, css, open_tab }
import ./helpers { open_sample, outlook, saved_book }
import ./rules/sample

with test_tabs

fn refusal(name: Str) -> Text {
  "Another tab has changed or replaced {name} since it was picked. Pick again, or cancel and start over."
}

fn add_home(tab: BrowserTab, name: Str, round: Str) {
  tab.click("Add home to {round}")
  tab.type("Name", name)
  tab.click("Save")
}

fn add_round(tab: BrowserTab, name: Str, station: Str) {
  tab.click("Add a round")
  tab.type("Name", name)
  tab.type("Station", station)
  tab.click("Save")
}

fn pick_door(tab: BrowserTab, field: Str, name: Str) {
  tab.type(field, name.first_bytes(3))
  tab.click(css("[role=option]", showing: name))
}

fn start_gita(home: Str) -> BrowserTab {
  tab = open_tab("/tins")
  tab.click("Add a customer")
  tab.type("Name", "Gita")
  pick_door(tab, "Home", home)
  tab.type("Office", "Kohinoor")
  tab
}

fn code_of(tab: BrowserTab, name: Str) -> Text? {
  book = saved_book(tab)
  book.lid(sample.customer(book, name))?.code()
}

test "a customer isn't saved at the home that was added after hers was undone" {
  round = each("Versova", "Nehru Nagar")
  first = open_sample("/rounds")
  add_home(first, "Palm Court", "Versova")
  second = start_gita("Palm Court")
  first.click("Undo")
  add_home(first, "Lotus", round)
  second.click("Save")
  expect saved_book(second).customers.size == 6
  expect outlook(second) == [refusal("Palm Court")]
}

test "she's saved if the home that was undone isn't hers" {
  first = open_sample("/rounds")
  add_home(first, "Palm Court", "Versova")
  second = start_gita("Gokul")
  first.click("Undo")
  add_home(first, "Lotus", "Versova")
  second.click("Save")
  expect code_of(second, "Gita") == "AN-A-3/DA-1-KO-2"
}

test "a home isn't moved to the round that was added after the chosen one was undone" {
  first = open_sample("/rounds")
  add_round(first, "Marol", "Andheri")
  second = open_tab("/rounds")
  second.click("Edit Gokul")
  second.type("Round", "Andheri: Marol")
  first.click("Undo")
  add_round(first, "Tilak Nagar", "Kurla")
  second.click("Save")
  expect code_of(second, "Dev") == "AN-A-3/CG-2-BH-1"
  expect outlook(second) == [refusal("Marol")]
}
