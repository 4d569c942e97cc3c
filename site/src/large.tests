import test_tabs { css }
import ./helpers { enlist, matters, open_book, outlook, put, saved_book, set_list, tin_path }
import ./rules/sample
import ./rules/book { Book, CustomerEntry, DoorEntry, RoundEntry }
import ./rules/records { Carrier, Crew, DoorId, Side, Spot, StationId, Train }

fn hire(edit book: Book) -> Crew {
  id = book.save_carrier(none, Carrier { name: "Carrier {book.carriers.size}", limit: 1000 })
  Crew { out: [id], back: [id] }
}

// Two rounds from each station, each with this many doors.
fn add_doors(edit book: Book, side: Side, stations: [StationId], count: Int) -> List<DoorId> {
  var doors = List<DoorId>()
  for station in stations + stations {
    entry = RoundEntry { name: "Round {book.rounds.size}", side, station, crew: hire(edit book) }
    round = book.save_round(none, entry)
    for _ in 0..count {
      doors.push(book.save_door(none, DoorEntry { name: "Door {book.doors.size}", side, round }))
    }
  }

  doors
}

// A thousand customers, each in a home of their own, along a line of thirty stations.
fn large_book() -> Book {
  var book = Book()
  var stations = List<StationId>()
  for n in 0..30 {
    stations.push(book.save_station(none, "Stop {n}", Spot { x: 200, y: n * 25 }))
  }

  for calls in [stations[..11], stations[10..21], stations[20..]] {
    book.save_train(none, Train { name: "Train", calls, crew: hire(edit book) })
  }

  homes = add_doors(edit book, :home, stations[..25], 20)
  offices = add_doors(edit book, :office, stations[25..], 10)
  for n, home in homes {
    id = book.save_customer(none, CustomerEntry {
      name: "Customer {n}",
      home,
      office: offices[n % offices.size],
    })

    book.record_paint(id, book.lid(id) else continue)
  }

  book
}

test "a round is divided in a service of a thousand tins" with test_tabs {
  set_time_limit(300s)
  tab = open_book(large_book(), "/")
  expect tab.texts(css(".totals dd")) == ["1000", "0", "0"]
  tab.click("Rounds")
  tab.click("Divide Round 0")
  set_list(tab, :out, ["Carrier 4"])
  expect outlook(tab)[0] == "10 codes change, keeping 60 of 70 marks."
  tab.click(css("dialog .primary"))
  expect tab.texts(css("nav .badge")) == ["10"]
}

test "two rounds whose homes all clash are joined in a service of a thousand tins" with test_tabs {
  set_time_limit(300s)
  tab = open_book(large_book(), "/rounds")
  tab.click("Join Round 0")
  expect tab.texts(css("dialog option")) == ["Round 25"]
  expect outlook(tab)[0] == "20 codes change, keeping 100 of 140 marks."
  tab.click(css("dialog .primary"))
  expect tab.texts(css("nav .badge")) == ["20"]
}

test "a thousand numbers are redrawn, and then a newcomer passes over the old ones" {
  set_time_limit(120s)
  var book = large_book()
  book.set_alphabet(:tin, :letters)
  book.remark(:tin)
  book.set_alphabet(:tin, :numbers)
  newcomer = book.save_customer(none, CustomerEntry {
    ..sample.customer_entry(book, "Customer 0"),
    name: "New",
  })

  expect book.customers[newcomer].tin == "11" and book.mix_ups() == []
}

test "a train is shared, sorted for and stopped in a service of a thousand tins" with test_tabs {
  set_time_limit(300s)
  var book = large_book()
  book.save_carrier(sample.carrier(book, "Carrier 2"), Carrier { name: "Kisan", limit: 500 })
  book.save_carrier(none, Carrier { name: "Raghu", limit: 500 })
  tab = open_book(book, "/rounds?of=trains")
  tab.click(css(".list li:last-child button"))
  enlist(tab, :out, "Raghu")
  tab.click("Suggest shares")
  expect tab.count(css(".crate")) == 60 and outlook(tab) == ["No codes change."]
  tab.click("Save")
  expect sample.load_of(saved_book(tab), "Raghu") == "500/500"

  tab.click("Stations")
  tab.type("Station", "Stop 28")
  expect tab.texts(css("h2"))[..3]
    == ["Stop 28 platform", "Stop 28 platform, pile for Stop 29", "Stop 28 yard"]

  tab.click("Carriers")
  for name in ["Kisan", "Raghu"] {
    tab.type(css("input[type=search]"), name)
    tab.click("{name} is away")
  }

  expect matters(tab) == [
    "1,000 tins are flagged. Nobody is working the Train in the morning. Kisan and Raghu are away.",
  ]

  tab.visit(tin_path(book, "Customer 0"))
  expect tab.has_text(css(".journey .alert"), "Kisan and Raghu are away.")
}

test "a pick is checked in a service of a thousand tins" with test_tabs {
  set_time_limit(300s)
  var book = large_book()
  tab = open_book(book, "/tins")
  tab.click("Add a customer")
  for (field, text) in [("Name", "Gita"), ("Home", "Door 999"), ("Office", "Door 1099")] {
    tab.type(field, text)
  }

  expect outlook(tab)[0] == "1 new code is issued."
  sample.rename_door(edit book, "Door 999", "Lotus")
  put(tab, book)
  expect outlook(tab)[0].starts_with("Another tab has changed or replaced Door 999")
}
