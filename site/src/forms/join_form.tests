import test_tabs { BrowserTab, css, open_tab }
import ../helpers {
  open_book, open_sample, outdated, outlook, put, rename, saved_book, saved_loads, set_list,
}
import ../rules/book { Book, RoundEntry }
import ../rules/records { Crew, Side }
import ../rules/sample { sample_book }

with test_tabs

const offices = "/rounds?of=offices"

fn choose(tab: BrowserTab, name: Str, chosen: Str) {
  tab.click("Join {name}")
  tab.type("Join it to", chosen)
}

fn join(tab: BrowserTab, name: Str, chosen: Str) {
  choose(tab, name, chosen)
  tab.click("Join")
}

fn cards(tab: BrowserTab) -> List<Text> { tab.texts(css(".card h2")) }

fn kept_mark(tab: BrowserTab) -> List<Text> { tab.texts(css(".kept-mark")) }

fn paint_list(tab: BrowserTab) -> List<Text> { sample.jobs(saved_book(tab)) }

test "a small round joins a larger one, and one Undo puts both back" {
  tab = open_sample(offices)
  choose(tab, "Fort", "Nariman Point")
  expect kept_mark(tab) == ["The mark CG-1 stays. Nariman Point has 3 lids, and Fort has 2."]
  expect outlook(tab) == [
    "2 codes change, keeping 12 of 14 marks.",
    "AN-A-3/CG-2-BH-1 → AN-A-3/CG-1-BH-1",
    "KU-A-1/CG-2-BH-2 → KU-A-1/CG-1-BH-2",
  ]
  tab.click("Join")
  expect cards(tab) == ["Nariman Point CG 1", "Shivaji Park DA 1"]
  expect tab.texts(css(".card:first-child .doors .name"))
    == ["Express Towers", "Air India", "Bombay House"]
  expect paint_list(tab)
    == ["Dev AN-A-3/CG-1-BH-1 office_round", "Farid KU-A-1/CG-1-BH-2 office_round"]
  expect saved_loads(tab, ["Tukaram", "Baban"]) == ["4/4", "0/0"]
  tab.click(css("nav a[href='/repaint']"))
  expect tab.texts(css(".card h2, .card small"))
    == ["Dev", "At Gokul", "Farid", "At Sai Krupa, and paused"]
  tab.click("Undo")
  expect saved_book(tab) == sample_book()
}

test "a larger round brings its mark to the one that it joins" {
  tab = open_sample(offices)
  choose(tab, "Nariman Point", "Fort")
  expect kept_mark(tab) == ["The mark CG-1 stays. Nariman Point has 3 lids, and Fort has 2."]
  tab.click("Join")
  for _ in 0..2 {
    expect tab.texts(css(".card h2, .card h2 + small"))[..2] == ["Fort CG 1", "Church Gate · Baban"]
    expect paint_list(tab)
      == ["Dev AN-A-3/CG-1-BH-1 office_round", "Farid KU-A-1/CG-1-BH-2 office_round"]
    expect saved_loads(tab, ["Baban", "Tukaram"]) == ["4/4", "0/0"]
    tab.reload()
  }
}

test "on a tie, the chosen round's mark stays" {
  var book = sample_book()
  book.remove_customer(sample.customer(book, "Chetan"))
  tab = open_book(book, offices)
  choose(tab, "Nariman Point", "Fort")
  expect kept_mark(tab) == ["The mark CG-2 stays. Fort has 2 lids, and Nariman Point has 2."]
  tab.click("Join")
  expect cards(tab)[0] == "Fort CG 2"
  expect paint_list(tab)
    == ["Asha AN-A-1/CG-2-ET-1 office_round", "Esha KU-A-1/CG-2-ET-2 office_round"]
}

test "the joined round's crate is given as the chosen round's was" {
  tab = open_book(sample.book_with_shared_town(), offices)
  for (name, chosen, kisan, raghu) in [
    ("Fort", "Nariman Point", "4/3", "0/1"),
    ("Nariman Point", "Fort", "0/3", "4/1"),
  ] {
    join(tab, name, chosen)
    expect saved_loads(tab, ["Kisan", "Raghu"]) == [kisan, raghu]
    tab.click("Stations")
    tab.type("Station", "Dadar")
    expect tab.texts(css("h2")).filter(it => it.contains("platform")) == ["Dadar platform"]
    tab.click("Undo")
    expect tab.is_visible("Dadar platform, pile for Church Gate")
    tab.click("Rounds")
    tab.click("Offices")
  }
}

test "the crate of a round that has gone isn't on the train's form, or in a carrier's work" {
  tab = open_book(sample.book_with_shared_town(), offices)
  join(tab, "Fort", "Nariman Point")
  tab.click("Trains")
  tab.click("Edit Town")
  expect tab.count(css(".crate")) == 3 and not tab.screen().contains("Fort")
  tab.click("Cancel")
  tab.click("Carriers")
  expect tab.texts(css("tbody tr")).filter(it => it.starts_with("Raghu"))
    == ["Raghu Town (KU-A back) In reserve: Town (out) 0 of 4 1 of 4"]
}

test "joining a division back only needs paint on a lid that was ticked off" {
  for is_ticked_off in [false, true] {
    var book = sample_book()
    gokul = sample.door(book, "Gokul")
    book.divide_round(
      sample.round(book, "Versova"),
      [gokul],
      "Yari Road",
      sample.crew(book, "Maruti"),
    )
    if is_ticked_off { sample.paint_all(edit book) }
    tab = open_book(book, "/rounds")
    join(tab, "Yari Road", "Versova")
    expect paint_list(tab) == if is_ticked_off { ["Dev AN-A-3/CG-2-BH-1 home_round"] } else { [] }
    expect saved_loads(tab, ["Ganpat", "Maruti"]) == ["4/4", "1/1"]
    tab.close()
  }
}

test "a round that's alone of its kind at its station has no Join" {
  tab = open_sample("/rounds")
  expect not tab.is_visible("Join Versova") and not tab.is_visible("Join Nehru Nagar")
  tab.click("Offices")
  expect not tab.is_visible("Join Shivaji Park") and tab.is_visible("Join Fort")
}

fn add_empty_round(edit book: Book, name: Str, side: Side) {
  station = sample.station(book, "Church Gate")
  book.save_round(none, RoundEntry { name, side, station, crew: Crew {} })
}

test "a round can be joined to one of its kind that has no doors or carriers" {
  var book = sample_book()
  add_empty_round(edit book, "Cuffe Parade", :home)
  add_empty_round(edit book, "Colaba", :office)
  tab = open_book(book, "/rounds")
  expect not tab.is_visible("Join Cuffe Parade")
  tab.click("Offices")
  expect tab.is_visible("Join Colaba")
  choose(tab, "Fort", "Nariman Point")
  expect tab.texts(css("dialog option")) == ["Colaba", "Nariman Point"]
  tab.type("Join it to", "Colaba")
  expect outlook(tab) == ["No codes change.", "1 tin would be flagged, with no way out and back."]
  tab.click("Join")
  expect cards(tab) == ["Colaba CG 2", "Nariman Point CG 1", "Shivaji Park DA 1"]
  expect sample.flagged(saved_book(tab)) == ["Dev"] and paint_list(tab) == []
}

test "in the example, a join that overloads a carrier can still be saved" {
  tab = open_tab(offices)
  choose(tab, "Marine Lines", "Nariman Point")
  expect outlook(tab)[0] == "9 codes change, keeping 54 of 63 marks."
  expect outlook(tab).last() == "Tukaram Gore would have 24 tins, and can take 20."
  tab.click("Join")
  expect tab.texts(css(".toast"))
    == ["Saved. 11 lids are waiting for paint. Too many tins for Tukaram Gore. ×"]
}

test "a join is refused once another tab has listed someone else, until it's opened again" {
  first = open_sample(offices)
  choose(first, "Fort", "Nariman Point")
  second = open_tab(offices)
  second.click("Edit Nariman Point")
  set_list(second, :out, ["Maruti"])
  second.click("Save")
  first.click("Join")
  expect outlook(first) == [outdated]
  expect cards(second) == ["Fort CG 2", "Nariman Point CG 1", "Shivaji Park DA 1"]

  first.click("Cancel")
  join(first, "Fort", "Nariman Point")
  expect saved_loads(second, ["Maruti", "Tukaram", "Baban"]) == ["5/5", "0/0", "0/0"]
}

type Meddling = rename | move | remark | divide | remove

fn meddle(edit book: Book, meddling: Meddling) {
  id = sample.round(book, "Nariman Point")
  match meddling {
    :rename => sample.rename_round(edit book, "Nariman Point", "Backbay")
    :move => sample.move_round(edit book, "Nariman Point", "Kurla")
    :remark => sample.pick_round_mark(edit book, "Nariman Point", "N")
    :divide => book.divide_round(id, [sample.door(book, "Air India")], "Backbay", Crew {})
    :remove => book.join_round(id, sample.round(book, "Colaba"))
  }
}

test "a join is refused if another tab has changed or removed either round" {
  set_time_limit(120s)
  meddling = each(Meddling.all)
  (name, chosen) = each(("Fort", "Nariman Point"), ("Nariman Point", "Fort"))
  var book = sample_book()
  add_empty_round(edit book, "Colaba", :office)
  tab = open_book(book, offices)
  choose(tab, name, chosen)
  meddle(edit book, meddling)
  put(tab, book)
  tab.click("Join")
  expect outlook(tab) == [outdated] and saved_book(tab) == book
}

test "a join is refused by a save that the tab hadn't heard of" {
  var book = sample_book()
  tab = open_book(book, offices)
  choose(tab, "Fort", "Nariman Point")
  meddle(edit book, :rename)
  put(tab, book, is_heard: false)
  tab.click("Join")
  expect tab.texts(css(".toast")) == ["{outdated} ×"] and saved_book(tab) == book
}

test "a join is still made after another tab's work on other records, and keeps that work" {
  first = open_sample(offices)
  choose(first, "Fort", "Nariman Point")
  second = open_tab(offices)
  for (name, renamed) in [("Shivaji Park", "Mahim"), ("Bombay House", "Mumbai House")] {
    rename(second, name, renamed)
  }

  first.click("Join")
  expect cards(second) == ["Nariman Point CG 1", "Mahim DA 1"]
  expect second.texts(css(".doors li"))[2] == "BH Mumbai House 2 lids"
}

test "the preview warns of old paint that would lead to a desk on the joined round" {
  var book = sample_book()
  sample.pick_door_mark(edit book, "Bombay House", "AI")
  sample.move_customer(edit book, "Chetan", "Shanti Niwas", "Express Towers")
  tab = open_book(book, offices)
  choose(tab, "Fort", "Nariman Point")
  expect outlook(tab).has("Chetan's lid ends in CG-1-AI-1, which would take that tin to Dev.")
  tab.click("Join")
  expect saved_book(tab).doors[sample.door(book, "Air India")].mark == "AR"
}
