import test_tabs { BrowserTab, css, open_tab }
import ../helpers { open_sample, open_tin, outdated, outlook, put, rename, saved_book, set_list }
import ../rules/sample { sample_book }

with test_tabs

test "renaming a round doesn't take back a stand-in that another tab has saved" {
  first = open_sample("/rounds")
  first.click("Edit Versova")
  first.type("Name", "Yari Road")
  second = open_tab("/rounds")
  second.click("Edit Versova")
  set_list(second, :out, ["Maruti"])
  second.click("Save")
  first.click("Save")
  expect second.texts(css(".card h2 + small"))[0] == "Andheri · Maruti"
  expect outlook(first) == [outdated]

  first.click("Cancel")
  rename(first, "Versova", "Yari Road")
  expect second.texts(css(".card h2, .card h2 + small"))[..2]
    == ["Yari Road AN A", "Andheri · Maruti"]
}

// Undo gives an id back, so the next record takes it.
test "a form for a record that was undone doesn't replace or remove the next one" {
  first = open_sample("/carriers")
  first.click("Add a carrier")
  first.type("Name", "Ankush")
  first.click("Save")
  second = open_tab("/carriers")
  second.click("Ankush")
  first.click("Undo")
  first.click("Add a carrier")
  first.type("Name", "Arjun")
  first.click("Save")
  for button in ["Save", "Remove"] {
    second.click(button)
    expect first.texts(css("tbody td:first-child"))[..2] == ["Arjun", "Baban"]
  }
}

test "a form stays open if its change is refused by a save that the tab hadn't heard of" {
  var book = sample_book()
  tab = open_tin(book, "Asha")
  tab.click("Move or rename")
  tab.type("Name", "Asha Joshi")
  book.remove_customer(sample.customer(book, "Asha"))
  put(tab, book, is_heard: false)
  tab.click("Save")
  expect tab.value("Name") == "Asha Joshi"
  expect tab.texts(css(".toast")) == ["Something that this needs has been removed from the book. ×"]
}

test "a form is still saved after another tab's work on other records, or on a mark" {
  first = open_sample("/rounds")
  first.click("Edit Versova")
  set_list(first, :out, ["Maruti"])
  second = open_tab("/rounds")
  for (round, field, text) in [("Versova", "Mark", "V"), ("Nehru Nagar", "Name", "Tilak Nagar")] {
    second.click("Edit {round}")
    second.type(field, text)
    second.click("Save")
  }

  first.click("Save")
  expect second.texts(css(".card h2, .card h2 + small"))
    == ["Versova AN V", "Andheri · Maruti", "Tilak Nagar KU A", "Kurla · Sopan"]
}

fn choose_alphabet(tab: BrowserTab, kind: Str, alphabet: Str) {
  tab.click("Change marks for {kind}")
  tab.click(alphabet)
}

test "an alphabet is only refused if another tab has chosen one for the same kind of mark" {
  first = open_sample("/scheme")
  choose_alphabet(first, "Homes", "Letters: A B C")
  second = open_tab("/scheme")
  choose_alphabet(second, "Offices", "Shapes: ● ▲ ■")
  second.click("Save")
  expect outlook(first) == ["No codes change."]
  choose_alphabet(second, "Homes", "Shapes: ● ▲ ■")
  second.click("Save")
  first.click("Save")
  expect outlook(first) == [outdated] and saved_book(first).scheme.alphabet(:home) is :shapes
}

test "a mark that's taken is given as the reason, before another tab's change to the record" {
  first = open_sample("/rounds")
  first.click("Edit Gokul")
  first.type("Mark", "1")
  second = open_tab("/rounds")
  rename(second, "Gokul", "Gokul Dham")
  expect outlook(first)[0].starts_with("A sorter couldn't tell that from 1")
  first.type("Mark", "")
  expect outlook(first) == [outdated]
}

fn footer(tab: BrowserTab) -> List<Text> { tab.texts(css("dialog footer > *")) }

test "a record that's in use has a reason in place of Remove, and a new one has neither" {
  tab = open_sample("/stations")
  tab.type("Station", "Kurla")
  tab.click("Edit")
  expect footer(tab) == ["It can't be removed while it has rounds or trains.", "Cancel", "Save"]
  tab.visit("/rounds")
  tab.click("Edit Gokul")
  expect footer(tab) == ["It can't be removed while it has customers.", "Cancel", "Save"]
  tab.click("Cancel")
  tab.click("Edit Versova")
  expect footer(tab) == ["Only an empty round can be removed.", "Cancel", "Save"]
  tab.click("Cancel")
  tab.click("Add a round")
  expect footer(tab) == ["Cancel", "Save"]
}
