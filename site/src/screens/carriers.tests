import test_tabs { BrowserTab, css }
import ../helpers { open_book, open_sample, outlook }
import ../rules/sample { sample_book }

with test_tabs

// The rows are in the order Baban, Ganpat, Kisan, Maruti, Sopan, Tukaram and Vitthal.
fn column(tab: BrowserTab, number: Int) -> List<Text> {
  tab.texts(css("tbody td:nth-child({number})"))
}

test "each carrier's rounds and loads are listed for both trips" {
  var book = sample_book()
  sample.list_for_train(edit book, "Town", ["Kisan"], ["Maruti"])
  tab = open_book(book, "/carriers")
  expect column(tab, 2) == [
    "Fort",
    "Versova",
    "Town (out)",
    "Shivaji Park, Town (back)",
    "Nehru Nagar, Central",
    "Nariman Point",
    "Western",
  ]
  expect column(tab, 3) == ["1 of 4", "4 of 4", "4 of 4", "1 of 4", "1 of 4", "3 of 4", "4 of 4"]
  expect column(tab, 4)
    == ["1 of 4", "4 of 4", "0 of 4", "5 of 4 1 over", "1 of 4", "3 of 4", "4 of 4"]
  expect tab.attribute(css("tbody tr:first-child td:nth-child(3) .bar span"), "style")
    == "width: 25%;"
}

test "a carrier who's away holds back the tins that need them" {
  tab = open_sample("/carriers")
  tab.click("Tukaram is away")
  expect column(tab, 3) == ["1 of 4", "2 of 4", "1 of 4", "1 of 4", "0 of 4", "0 of 4", "2 of 4"]
  expect tab.is_visible("That flags 3 tins.")
  tab.click("Undo")
  expect not tab.is_checked("Tukaram is away")
}

test "a carrier is added with a limit that makes sense" {
  tab = open_sample("/carriers")
  tab.click("Add a carrier")
  tab.type("Name", "Ankush")
  for limit in ["0", "ten", "2.5", ""] {
    tab.type("Most tins on one trip", limit)
    tab.click("Save")
    expect outlook(tab) == ["The limit is a whole number of tins, from 1 up."]
  }

  tab.type("Most tins on one trip", "12")
  tab.click("Save")
  expect tab.texts(css("tbody tr:first-child td"))[..3] == ["Ankush", "Free", "0 of 12"]
}

test "editing a carrier who's away leaves them away, with the same limit" {
  tab = open_sample("/carriers")
  tab.click("Baban is away")
  tab.click("Baban")
  tab.type("Name", "Baban Kadam")
  tab.click("Save")
  expect tab.is_checked("Baban Kadam is away")
  expect column(tab, 3)[0] == "0 of 4"
}

test "a carrier who leaves is on no round, and their tins are flagged" {
  tab = open_sample("/carriers")
  tab.click("Tukaram")
  tab.click("Remove")
  expect tab.is_visible("Removed. That flags 3 tins.")
  expect column(tab, 1) == ["Baban", "Ganpat", "Kisan", "Maruti", "Sopan", "Vitthal"]
  tab.visit("/rounds?of=offices")
  expect tab.texts(css(".card .danger")) == ["Church Gate · Nobody"]
}

fn work(tab: BrowserTab, name: Str) -> List<Text> {
  tab.texts(css("tr:has([aria-label='{name} is away']) .work div"))
}

test "someone in reserve covers a round while its carrier is away" {
  var book = sample.book_with_raghu()
  sample.list_for_round(edit book, "Versova", ["Ganpat", "Raghu"], ["Ganpat", "Raghu"])
  sample.list_for_round(edit book, "Fort", ["Baban"], ["Baban", "Ganpat", "Raghu"])
  tab = open_book(book, "/carriers")
  expect work(tab, "Raghu") == ["In reserve: Versova, Fort (back)"]
  tab.click("Ganpat is away")
  expect work(tab, "Raghu") == ["Covering Versova", "In reserve: Fort (back)"]
  expect work(tab, "Ganpat") == ["Versova", "In reserve: Fort (back)"]
  expect column(tab, 3)[4] == "4 of 4" and column(tab, 4)[4] == "4 of 4"

  tab.click("Ganpat")
  tab.click("Remove")
  expect work(tab, "Raghu") == ["Versova", "In reserve: Fort (back)"]
}

test "a carrier's own crates are told from those that he's covering" {
  tab = open_book(sample.book_with_shared_town(), "/carriers")
  expect work(tab, "Kisan") == ["Town"] and work(tab, "Raghu") == ["Town (CG-2 out, KU-A back)"]
  tab.click("Raghu is away")
  expect work(tab, "Kisan") == ["Town", "Covering Town (CG-2 out, KU-A back)"]
  for name in ["Raghu", "Kisan"] { tab.click("{name} is away") }
  expect work(tab, "Kisan") == ["Town"]
  expect work(tab, "Raghu") == ["Town (CG-2 out, KU-A back)", "Covering Town"]

  tab.click("Kisan is away")
  tab.click("Raghu")
  tab.click("Remove")
  expect work(tab, "Kisan") == ["Town"]
}

test "a search for a round finds its reserves too" {
  var book = sample.book_with_raghu()
  sample.list_for_round(edit book, "Versova", ["Ganpat", "Raghu"], ["Ganpat"])
  tab = open_book(book, "/carriers")
  tab.type(css("input[type=search]"), "Versova")
  expect column(tab, 1) == ["Ganpat", "Raghu"]
}
