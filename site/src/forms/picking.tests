// What a form does when another tab changes a record that's picked in it. Undo gives an id back,
// and another book has ids of its own, so the same id can come to mean another record.
import json
import test_tabs { BrowserTab, css, open_tab }
import ../helpers { enlist, open_book, open_sample, outdated, outlook, put, rename, saved_book }
import ../rules/book { Book }
import ../rules/records { Carrier }
import ../rules/sample { sample_book }
import ../rules/scheme { Kind }

with test_tabs

fn refusal(name: Str) -> Text {
  "Another tab has changed or replaced {name} since it was picked. Pick again, or cancel and start over."
}

fn add_home(tab: BrowserTab, name: Str, round: Str) {
  tab.click("Add home to {round}")
  tab.type("Name", name)
  tab.click("Save")
}

fn add_round(tab: BrowserTab, name: Str, station: Str) {
  tab.click("Add a round")
  tab.type("Name", name)
  tab.type("Station", station)
  tab.click("Save")
}

fn pick_door(tab: BrowserTab, field: Str, name: Str) {
  tab.type(field, name.first_bytes(3))
  tab.click(css("[role=option]", showing: name))
}

fn start_gita(home: Str) -> BrowserTab {
  tab = open_tab("/tins")
  tab.click("Add a customer")
  tab.type("Name", "Gita")
  pick_door(tab, "Home", home)
  tab.type("Office", "Kohinoor")
  tab
}

fn code_of(tab: BrowserTab, name: Str) -> Text? {
  book = saved_book(tab)
  book.lid(sample.customer(book, name))?.code()
}

test "a customer isn't saved at the home that was added after hers was undone" {
  round = each("Versova", "Nehru Nagar")
  first = open_sample("/rounds")
  add_home(first, "Palm Court", "Versova")
  second = start_gita("Palm Court")
  first.click("Undo")
  add_home(first, "Lotus", round)
  second.click("Save")
  expect saved_book(second).customers.size == 6
  expect outlook(second) == [refusal("Palm Court")]
}

test "a customer is saved if the home that was undone isn't hers" {
  first = open_sample("/rounds")
  add_home(first, "Palm Court", "Versova")
  second = start_gita("Gokul")
  first.click("Undo")
  add_home(first, "Lotus", "Versova")
  second.click("Save")
  expect code_of(second, "Gita") == "AN-A-3/DA-1-KO-2"
}

test "a home isn't moved to the round that was added after the chosen one was undone" {
  first = open_sample("/rounds")
  add_round(first, "Marol", "Andheri")
  second = open_tab("/rounds")
  second.click("Edit Gokul")
  second.type("Round", "Andheri: Marol")
  first.click("Undo")
  add_round(first, "Tilak Nagar", "Kurla")
  second.click("Save")
  expect code_of(second, "Dev") == "AN-A-3/CG-2-BH-1"
  expect outlook(second) == [refusal("Marol")]
}

// Every way that a record gets into a form. `opens` is the button, and `held` the record. One that
// `is_preset` is there as the form opens. Join has its own tests.
table Field       | path: Str           | opens: Str            | held: Str     | is_preset: Bool {
  home            | "/tins"             | "Add a customer"      | "Gokul"       | false
  office          | "/tins"             | "Add a customer"      | "Air India"   | false
  typed_office    | "/tins"             | "Add a customer"      | "Air India"   | false
  new_homes_round | "/tins"             | "Add a customer"      | "Nehru Nagar" | false
  doors_round     | "/rounds"           | "Edit Gokul"          | "Nehru Nagar" | false
  station         | "/rounds"           | "Edit Versova"        | "Dadar"       | false
  carrier_out     | "/rounds"           | "Edit Versova"        | "Maruti"      | false
  carrier_back    | "/rounds"           | "Edit Versova"        | "Maruti"      | false
  leaving_door    | "/rounds"           | "Divide Versova"      | "Sea View"    | false
  new_carrier     | "/rounds"           | "Divide Versova"      | "Maruti"      | false
  call            | "/rounds?of=trains" | "Edit Town"           | "Kurla"       | false
  last_call       | "/rounds?of=trains" | "Edit Town"           | "Kurla"       | false
  trains_carrier  | "/rounds?of=trains" | "Edit Town"           | "Maruti"      | false
  crate           | "/rounds?of=trains" | "Edit Town"           | "Fort"        | false
  suggested_crate | "/rounds?of=trains" | "Edit Town"           | "Fort"        | false
  crates_carrier  | "/rounds?of=trains" | "Edit Town"           | "Kisan"       | true
  first_round     | "/rounds"           | "Add home to Versova" | "Versova"     | true
  divided_round   | "/rounds"           | "Divide Versova"      | "Versova"     | true
  suggested_door  | "/rounds"           | "Divide Versova"      | "Gokul"       | true
}

fn pick(tab: BrowserTab, field: Field) {
  match field {
    :home => pick_door(tab, "Home", field.held)
    :office => pick_door(tab, "Office", field.held)
    :typed_office => tab.type("Office", field.held)
    :new_homes_round => {
      tab.type("Home", "Palm Court")
      tab.type("Round for the new home", "Kurla: {field.held}")
    }
    :doors_round => tab.type("Round", "Kurla: {field.held}")
    :station => tab.type("Station", field.held)
    :carrier_out | :new_carrier | :trains_carrier => enlist(tab, :out, field.held)
    :carrier_back => enlist(tab, :back, field.held)
    :leaving_door => {
      tab.click("Gokul")
      tab.click(field.held)
    }
    :call => {
      tab.type("Next call", field.held)
      tab.click("Add call")
    }
    :last_call => tab.type("Next call", field.held)
    :crate | :crates_carrier => tab.type("Crate out for Fort", "Kisan")
    :suggested_crate => tab.click("Suggest shares")
    :first_round | :divided_round | :suggested_door => {}
  }
}

// The rest of the form is left until last, since a pick counts from before the form is complete.
fn finish(tab: BrowserTab, field: Field) {
  if field is :office | :typed_office { tab.type("Home", "Sai Krupa") }
  if field is :home | :new_homes_round { tab.type("Office", "Kohinoor") }
  if field.opens.starts_with("Add") { tab.type("Name", "Gita") }
  tab.press_in(css("dialog .primary"), "enter")
}

// The book with a stranger in the place of the record that has this name.
fn with_stranger(book: Book, name: Str) -> Book {
  json.decode<Book>(json.encode(book).replace(json.quote(name), json.quote("Stranger")))
}

test "no field's pick is saved once another record has its place" {
  set_time_limit(180s)
  field = each(Field.all)
  is_heard = each(true, false)
  replaced = with_stranger(sample_book(), field.held)
  tab = open_sample(field.path)
  tab.click(field.opens)
  pick(tab, field)
  put(tab, replaced, is_heard: is_heard)
  finish(tab, field)
  expect saved_book(tab) == replaced and outlook(tab) == [refusal(field.held)]
}

test "a record that arrives while a form is open can be picked, and is then held to" {
  set_time_limit(180s)
  field = each(Field.all.filter(it => not it.is_preset))
  earlier = with_stranger(sample_book(), field.held)
  tab = open_book(earlier, field.path)
  tab.click(field.opens)
  put(tab, sample_book())
  pick(tab, field)
  put(tab, earlier)
  finish(tab, field)
  expect saved_book(tab) == earlier and outlook(tab) == [refusal(field.held)]

  put(tab, sample_book())
  tab.press_in(css("dialog .primary"), "enter")
  expect tab.count(css("dialog")) == 0 and saved_book(tab) != sample_book()
}

// Every name is new, apart from those of the form's own record and of what's in the field. So is
// every mark, limit and absence.
fn after_other_work(field: Field) -> Book {
  in_form: List<Str> = match field {
    :home | :office | :typed_office | :new_homes_round => ["Sai Krupa", "Kohinoor"]
    :doors_round => ["Gokul"]
    :station | :first_round => ["Versova"]
    :carrier_out | :carrier_back => ["Versova", "Ganpat"]
    :leaving_door | :new_carrier | :divided_round | :suggested_door => [
      "Versova", "Shanti Niwas", "Gokul",
    ]
    :call | :last_call => ["Town", "Dadar", "Church Gate"]
    :trains_carrier | :crate | :crates_carrier => ["Town", "Kisan", "Fort"]
    :suggested_crate => ["Town", "Kisan", "Nariman Point", "Versova", "Nehru Nagar"]
  }

  var saved = json.encode(sample_book()).replace(`"name":"`, `"name":"New `)
  for name in in_form + [field.held] { saved = saved.replace("New {name}", name) }
  var book = json.decode<Book>(saved)
  for id, it in copy book.carriers {
    book.save_carrier(id, Carrier { ..it, limit: 9, is_away: true })
  }

  for kind in Kind.all {
    book.set_alphabet(kind, :shapes)
    book.remark(kind)
  }

  book
}

test "no field's pick is refused for work on other records, or on marks, limits and absences" {
  set_time_limit(180s)
  field = each(Field.all)
  tab = open_sample(field.path)
  tab.click(field.opens)
  pick(tab, field)
  put(tab, after_other_work(field))
  finish(tab, field)
  expect tab.count(css("dialog")) == 0 and saved_book(tab) != after_other_work(field)
}

test "after a refusal, the home that took a pick's place can be picked itself" {
  first = open_sample("/rounds")
  add_home(first, "Palm Court", "Versova")
  second = start_gita("Palm Court")
  first.click("Undo")
  expect outlook(second) == ["Something that this needs has been removed from the book."]
  add_home(first, "Lotus", "Nehru Nagar")
  pick_door(second, "Home", "Lotus")
  second.click("Save")
  expect code_of(second, "Gita") == "KU-A-2/DA-1-KO-2"
}

test "a home of the same name at another station isn't the one that was picked" {
  first = open_sample("/rounds")
  add_round(first, "Marol", "Andheri")
  add_home(first, "Palm Court", "Marol")
  second = start_gita("Palm Court")
  for _ in 0..2 { first.click("Undo") }
  add_round(first, "Tilak Nagar", "Kurla")
  add_home(first, "Palm Court", "Tilak Nagar")
  second.click("Save")
  expect outlook(second) == [refusal("Palm Court")] and saved_book(second).customers.size == 6
}

test "a new home that another tab adds too is only shared if it's on the round that was picked" {
  (round, homes) = each(("Versova", 1), ("Nehru Nagar", 2))
  first = open_sample("/rounds")
  second = start_gita("Gokul")
  second.type("Home", "Palm Court")
  second.type("Round for the new home", "Andheri: Versova")
  add_home(first, "Palm Court", round)
  second.click("Save")
  expect code_of(second, "Gita") == "AN-A-4/DA-1-KO-2"
  expect saved_book(second).doors.count((_, door) => door.name == "Palm Court") == homes
}

test "listing a stranger for one trip doesn't let him take the place of the other's pick" {
  tab = open_sample("/rounds")
  tab.click("Edit Versova")
  tab.click("Same carriers coming back")
  enlist(tab, :out, "Maruti")
  put(tab, with_stranger(sample_book(), "Maruti"))
  enlist(tab, :back, "Stranger")
  expect outlook(tab) == [refusal("Maruti")]
}

test "a division goes on without a door that another tab has taken off the round" {
  first = open_sample("/rounds")
  first.click("Divide Versova")
  second = open_tab("/rounds")
  second.click("Edit Gokul")
  second.type("Round", "Kurla: Nehru Nagar")
  second.click("Save")
  first.click("Divide")
  expect code_of(first, "Chetan") == "AN-B-2/CG-1-AI-1"
    and code_of(first, "Dev") == "KU-A-3/CG-2-BH-1"
}

test "a station that's moved on the map isn't the one that was picked, until that's undone" {
  first = open_sample("/rounds")
  first.click("Edit Versova")
  first.type("Station", "Dadar")
  second = open_tab("/stations")
  second.type("Station", "Dadar")
  second.click("Edit")
  second.type("West to east", "200")
  second.click("Save")
  first.click("Save")
  expect outlook(first) == [refusal("Dadar")] and code_of(first, "Dev") == "AN-A-3/CG-2-BH-1"
  second.click("Undo")
  first.click("Save")
  expect code_of(first, "Dev") == "DA-A-3/CG-2-BH-1"
}

test "a pick that has changed is named before a change to the form's own record" {
  first = open_sample("/rounds")
  first.click("Edit Gokul")
  first.type("Round", "Kurla: Nehru Nagar")
  second = open_tab("/rounds")
  rename(second, "Gokul", "Gokul Dham")
  expect outlook(first) == [outdated]
  rename(second, "Nehru Nagar", "Tilak Nagar")
  expect outlook(first) == [refusal("Nehru Nagar")]
}
