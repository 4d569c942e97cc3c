import test_tabs { BrowserTab, css }
import ../helpers { open_book, open_sample, outlook, set_list }
import ../rules/sample

with test_tabs

fn doors(tab: BrowserTab) -> List<Text> { tab.texts(css(".doors li")) }

test "rounds are listed by station, with their marks and each door's lids" {
  tab = open_sample("/rounds")
  expect tab.texts(css(".card h2")) == ["Versova AN A", "Nehru Nagar KU A"]
  expect doors(tab)
    == ["1 Sea View 2 lids", "2 Shanti Niwas 1 lid", "3 Gokul 1 lid", "1 Sai Krupa 2 lids"]
  tab.click("Offices")
  expect tab.texts(css(".card h2")) == ["Fort CG 2", "Nariman Point CG 1", "Shivaji Park DA 1"]
}

test "a new round takes the next mark, and a home that joins it keeps its own" {
  tab = open_sample("/rounds")
  tab.click("Add a round")
  tab.type("Name", "Marol")
  tab.click("Save")
  expect outlook(tab) == ["Choose the round's station."]
  tab.type("Station", "Andheri")
  set_list(tab, :out, ["Maruti"])
  tab.click("Save")
  expect tab.is_visible("Andheri · Maruti")
  tab.click("Edit Gokul")
  tab.type("Round", "Andheri: Marol")
  expect outlook(tab)
    == ["1 code changes, keeping 6 of 7 marks.", "AN-A-3/CG-2-BH-1 → AN-B-3/CG-2-BH-1"]
}

test "a round with nobody to bring tins back says so" {
  tab = open_sample("/rounds")
  tab.click("Edit Versova")
  set_list(tab, :back, [])
  set_list(tab, :out, ["Maruti"])
  expect outlook(tab) == ["No codes change.", "4 tins would be flagged, with no way out and back."]
  tab.click("Save")
  expect tab.texts(css(".card .danger")) == ["Andheri · Maruti out, Nobody back"]
}

test "a home that's taken off its round and put back needs no paint" {
  tab = open_sample("/rounds")
  tab.click("Edit Gokul")
  tab.type("Round", "None yet")
  tab.click("Save")
  expect tab.texts(css(".stranded .doors li")) == ["Gokul 1 lid"]
  tab.click("Edit Gokul")
  tab.type("Round", "Andheri: Versova")
  expect outlook(tab).has("1 flagged tin could travel again.")
  tab.click("Save")
  expect tab.count(css(".stranded")) == 0 and tab.count(css("nav .badge")) == 0
}

test "an office that's renamed keeps the initials of its old name" {
  tab = open_sample("/rounds?of=offices")
  tab.click("Edit Bombay House")
  tab.type("Name", "Mumbai Chambers")
  expect outlook(tab) == ["No codes change."]
  tab.click("Save")
  expect doors(tab)[0] == "BH Mumbai Chambers 2 lids"
  expect tab.count(css("nav .badge")) == 0
}

test "only a door with no customers can be removed" {
  tab = open_sample("/rounds")
  tab.click("Add home to Nehru Nagar")
  tab.type("Name", "Palm Court")
  tab.click("Save")
  expect doors(tab).last() == "2 Palm Court 0 lids"
  tab.click("Edit Palm Court")
  tab.click("Remove")
  expect doors(tab).size == 4
  tab.click("Edit Gokul")
  expect not tab.is_visible("Remove")
}

test "a mark is picked by hand for a round, and for a home" {
  tab = open_sample("/rounds")
  tab.click("Edit Nehru Nagar")
  tab.type("Mark", "n")
  tab.click("Save")
  tab.click("Edit Sai Krupa")
  tab.type("Mark", "sk")
  tab.click("Save")
  tab.visit("/repaint")
  expect tab.texts(css(".strokes li"))
    == ["Home round A → N", "Home 1 → SK", "Home round A → N", "Home 1 → SK"]
}

test "a round that's renamed keeps a different carrier on its way back" {
  tab = open_sample("/rounds")
  tab.click("Edit Versova")
  set_list(tab, :back, ["Maruti"])
  tab.click("Save")
  tab.click("Edit Versova")
  tab.type("Name", "Yari Road")
  tab.click("Save")
  expect tab.texts(css(".card h2 + small"))[0] == "Andheri · Ganpat out, Maruti back"
}

test "a round can be removed once it has no doors" {
  tab = open_sample("/rounds")
  tab.click("Edit Nehru Nagar")
  expect not tab.is_visible("Remove")
  tab.click("Cancel")
  tab.click("Edit Sai Krupa")
  tab.type("Round", "Andheri: Versova")
  tab.click("Save")
  tab.click("Edit Nehru Nagar")
  tab.click("Remove")
  expect tab.texts(css(".card h2")) == ["Versova AN A"]
}

test "each list is shown in order, with who's in charge" {
  var book = sample.book_with_raghu()
  sample.list_for_round(edit book, "Versova", ["Ganpat", "Raghu"], ["Ganpat", "Raghu"])
  sample.list_for_train(edit book, "Town", ["Raghu", "Kisan"], ["Kisan"])
  tab = open_book(book, "/rounds")
  expect tab.texts(css(".card h2 + small"))[0] == "Andheri · Ganpat (in charge), Raghu"
  tab.click("Trains")
  expect tab.texts(css(".train small"))[2] == "Out: Raghu (in charge), Kisan. Back: Kisan."

  sample.send_away(edit book, ["Ganpat"])
  expect open_book(book, "/rounds").texts(css(".card h2 + .muted"))[0]
    == "Andheri · Ganpat (away), Raghu (in charge)"
  sample.send_away(edit book, ["Ganpat", "Raghu"])
  expect open_book(book, "/rounds").texts(css(".card .danger"))
    == ["Andheri · Ganpat (away), Raghu (away)"]
}
