import test_tabs { BrowserTab, css, open_tab }
import ../helpers {
  enlist, open_book, outdated, outlook, saved_book, saved_loads, set_list, take_off,
}
import ../rules/book { Book }
import ../rules/example { example_book }
import ../rules/records { Limit }
import ../rules/sample { book_with_raghu, book_with_shared_town, crates_of }

with test_tabs

fn open_train(book: Book, name: Str) -> BrowserTab {
  tab = open_book(book, "/rounds?of=trains")
  tab.click("Edit {name}")
  tab
}

fn shown(tab: BrowserTab, trip: Trip) -> List<Text> {
  tab.texts(css(".crates-{trip.name} .contents"))
}

test "a train's crates are listed with their marks and tins, and are given out with no paint" {
  tab = open_train(book_with_raghu(), "Town")
  expect shown(tab, :out) == ["CG 2 Fort 1 tin", "CG 1 Nariman Point 3 tins"]
  expect shown(tab, :back) == ["KU A Nehru Nagar 1 tin", "AN A Versova 3 tins"]
  enlist(tab, :out, "Raghu")
  expect tab.texts(css(".crates-out .crate:last-child option"))
    == ["Whoever's in charge", "Kisan", "Raghu"]
  tab.type("Crate out for Fort", "Raghu")
  tab.type("Crate back for Nehru Nagar", "Raghu")
  expect outlook(tab) == ["No codes change."]
  tab.click("Save")
  expect saved_book(tab) == book_with_shared_town() and tab.count(css("nav .badge")) == 0

  tab.reload()
  tab.click("Edit Town")
  tab.type("Name", "City")
  tab.click("Save")
  expect saved_loads(tab, ["Kisan", "Raghu"]) == ["3/3", "1/1"]
}

test "taking someone off the list takes back his crates" {
  tab = open_train(book_with_raghu(), "Western")
  tab.click("Same carriers coming back")
  enlist(tab, :out, "Raghu")
  for round in ["Fort", "Shivaji Park"] { tab.type("Crate out for {round}", "Raghu") }
  tab.click("Save")
  expect saved_loads(tab, ["Vitthal", "Raghu"]) == ["2/4", "2/0"]
  tab.click("Edit Western")
  take_off(tab, :out, "Raghu")
  tab.click("Save")
  tab.click("Edit Western")
  enlist(tab, :out, "Raghu")
  tab.click("Save")
  expect saved_loads(tab, ["Vitthal", "Raghu"]) == ["4/4", "0/0"]
}

test "someone who's taken off one list keeps his crates on the other" {
  tab = open_train(book_with_shared_town(), "Town")
  take_off(tab, :back, "Raghu")
  tab.click("Save")
  expect crates_of(saved_book(tab), "Town", "Raghu") == ["Fort"]
}

test "an empty crate is shown while it's given, and can be taken back" {
  var book = book_with_shared_town()
  book.set_paused(sample.customer(book, "Dev"), true)
  tab = open_train(book, "Town")
  tab.type("Crate out for Fort", "Whoever's in charge")
  expect shown(tab, :out) == ["CG 2 Fort 0 tins", "CG 1 Nariman Point 3 tins"]
  tab.click("Save")
  expect crates_of(saved_book(tab), "Town", "Raghu") == ["Nehru Nagar"]
  tab.click("Edit Town")
  expect shown(tab, :out) == ["CG 1 Nariman Point 3 tins"]
}

test "the crates follow the form's calls and lists, and the preview follows the crates" {
  tab = open_book(book_with_raghu(), "/rounds?of=trains")
  tab.click("Add a train")
  tab.type("Name", "Fast")
  tab.type("Next call", "Andheri")
  tab.click("Add call")
  tab.type("Next call", "Church Gate")
  expect tab.is_visible("No tins would ride this train in the morning.")
  for name in ["Raghu", "Sopan"] { enlist(tab, :out, name) }
  expect shown(tab, :out) == ["CG 2 Fort 1 tin", "CG 1 Nariman Point 2 tins"]
  tab.click("Cancel")

  tab.click("Edit Western")
  enlist(tab, :out, "Sopan")
  tab.type("Crate back for Versova", "Sopan")
  expect outlook(tab)
    == ["No codes change.", "Sopan would have 5 tins coming back, and can take 4."]
}

test "a form doesn't take back a crate that another tab has given, or kept in a division" {
  for path in ["/rounds?of=trains", "/rounds?of=offices"] {
    var book = book_with_shared_town()
    sample.give(edit book, "Town", "Raghu", ["Nariman Point"])
    first = open_train(book, "Town")
    second = open_tab(path)
    if path.ends_with("trains") {
      second.click("Edit Town")
      second.type("Crate back for Versova", "Raghu")
    } else {
      second.click("Divide Nariman Point")
    }

    second.click(css("dialog .primary"))
    first.click("Save")
    expect outlook(first) == [outdated]
    expect crates_of(saved_book(first), "Town", "Raghu").size == 4
    for tab in [first, second] { tab.close() }
  }
}

test "a carrier who's removed in another tab leaves no crate in an open form" {
  first = open_train(book_with_shared_town(), "Town")
  second = open_tab("/carriers")
  second.click("Raghu")
  second.click("Remove")
  expect first.value("Crate out for Fort") == ""
  first.click("Save")
  book = saved_book(first)
  expect book.trains[sample.train(book, "Town")].shares == Shares {}
}

test "a suggestion counts a tin once, so a carrier gets the tins that he already handles" {
  var book = book_with_raghu()
  book.set_paused(sample.customer(book, "Farid"), false)
  tab = open_train(book, "Town")
  set_list(tab, :out, ["Tukaram", "Raghu"])
  tab.click("Suggest shares")
  expect saved_book(tab) == book
  tab.click("Save")
  expect crates_of(saved_book(tab), "Town", "Tukaram") == ["Nariman Point", "Versova"]
  expect crates_of(saved_book(tab), "Town", "Raghu") == ["Fort", "Nehru Nagar"]
  expect saved_loads(tab, ["Tukaram", "Raghu"]) == ["3/4", "2/2"]
}

// The example's Western slow, shared with Raghu as is suggested for this limit of Vitthal's.
fn suggest_for_western(limit: Limit) -> BrowserTab {
  var book = example_book()
  sample.set_limit(edit book, "Vitthal Sawant", limit)
  tab = open_train(book, "Western slow")
  enlist(tab, :out, "Raghu Thorat")
  tab.click("Suggest shares")
  tab
}

test "a suggestion keeps both carriers within their limits" {
  tab = suggest_for_western(30)
  expect outlook(tab) == ["No codes change."]
  tab.click("Save")
  expect crates_of(saved_book(tab), "Western slow", "Raghu Thorat")
    == ["Kalanagar", "Mill Lands", "Aarey Road", "Marol"]
  expect saved_loads(tab, ["Vitthal Sawant", "Raghu Thorat"]) == ["27/27", "12/12"]
}

test "a suggestion that can't fit is warned of, and can be saved" {
  tab = suggest_for_western(20)
  expect outlook(tab) == [
    "No codes change.",
    "Raghu Thorat would have 13 tins going out and 15 coming back, and can take 12.",
  ]
  tab.click("Save")
  expect crates_of(saved_book(tab), "Western slow", "Raghu Thorat")
    == ["Kalanagar", "Marine Lines", "Aarey Road", "Eksar Road"]
  expect saved_loads(tab, ["Vitthal Sawant", "Raghu Thorat"]) == ["26/24", "13/15"]
}

test "a suggestion leaves an empty crate given, passes over who's away, and can be altered" {
  var book = book_with_shared_town()
  book.set_paused(sample.customer(book, "Dev"), true)
  sample.send_away(edit book, ["Raghu"])
  tab = open_train(book, "Town")
  tab.click("Suggest shares")
  tab.type("Crate back for Versova", "Raghu (away)")
  tab.click("Save")
  expect crates_of(saved_book(tab), "Town", "Raghu") == ["Fort", "Versova"]
  expect crates_of(saved_book(tab), "Town", "Kisan") == ["Nariman Point", "Nehru Nagar"]
}

test "crates of one size are dealt in alphabetical order, whatever their capitals" {
  var book = book_with_raghu()
  book.set_paused(sample.customer(book, "Asha"), true)
  sample.set_limit(edit book, "Vitthal", 1)
  sample.list_for_train(edit book, "Western", ["Vitthal", "Raghu"], ["Vitthal"])
  tab = open_book(book, "/rounds?of=offices")
  tab.click("Edit Shivaji Park")
  tab.type("Name", "dadar")
  for step in ["Save", "Trains", "Edit Western", "Suggest shares", "Save"] { tab.click(step) }
  expect crates_of(saved_book(tab), "Western", "Raghu") == ["Fort", "Nariman Point"]
}
