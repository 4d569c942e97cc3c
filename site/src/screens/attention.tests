import test_tabs { BrowserTab, css }
import ../helpers {
  enlist, example_before_crews, matters, open_book, open_sample, open_tin, outlook, put_text,
  saved_book, set_list, stays_home, tin_path,
}
import ../rules/book { Book, CustomerEntry, DoorEntry }
import ../rules/records { Crew, Train, Trip }
import ../rules/sample { carrier, sample_book }

with test_tabs

test "tins that are held up by one absence are one matter, and a stand-in mends it" {
  var book = sample_book()
  book.set_away(carrier(book, "Tukaram"), true)
  tab = open_book(book, "/")
  expect tab.texts(css(".totals dd")) == ["2", "1", "3"]
  expect matters(tab) == ["3 tins are flagged. Nobody is working Nariman Point in the morning."]
  tab.click("Find a carrier")
  set_list(tab, :out, ["Baban"])
  tab.click("Save")
  expect tab.texts(css(".totals dd")) == ["5", "1", "0"]
}

// The book wouldn't draw Z again, so a mark that's drawn afresh would show.
test "a stand-in on a round with a hand-picked mark leaves nothing to paint" {
  var book = sample_book()
  sample.list_for_round(edit book, "Fort", [], [])
  sample.pick_round_mark(edit book, "Fort", "Z")
  sample.paint_all(edit book)
  tab = open_book(book, "/")
  tab.click("Find a carrier")
  set_list(tab, :out, ["Maruti"])
  expect outlook(tab) == ["No codes change.", "1 flagged tin could travel again."]
  tab.click("Save")
  expect tab.count(css(".matters li")) == 1 and tab.count(css(".calm")) == 1
}

test "a carrier with too much on the way back alone is reported" {
  var book = sample_book()
  sample.list_for_train(edit book, "Town", ["Kisan"], ["Maruti"])
  tab = open_book(book, "/")
  expect matters(tab) == ["Maruti has 5 tins coming back, and can take 4."]
  expect tab.is_visible("See the loads")
}

test "after six gaps, the rest of the flagged tins are counted" {
  var book = sample_book()
  office = sample.door(book, "Kohinoor")
  for n, customers in [1, 1, 1, 1, 1, 1, 2, 1] {
    home = book.save_door(none, DoorEntry { name: "Home {n}", side: :home, round: none })
    for _ in 0..customers {
      book.save_customer(none, CustomerEntry { name: "New", home, office })
    }
  }

  expect matters(open_book(book, "/"))[5..]
    == ["1 tin is flagged. No round calls at Home 5.", "3 more tins are flagged."]
}

test "a gap on the way back is put down to the afternoon" {
  tab = open_sample("/rounds?of=offices")
  tab.click("Edit Fort")
  set_list(tab, :back, [])
  tab.click("Save")
  expect matters(tab) == ["1 tin is flagged. Nobody is working Fort in the afternoon."]
  tab.click("Tins")
  tab.click("Dev")
  expect tab.has_text(css(".journey .alert"), "Nobody is working Fort in the afternoon.")
}

test "all isn't well while a lid is waiting for paint" {
  var book = sample_book()
  sample.pick_station_mark(edit book, "Kurla", "K")
  expect matters(open_book(book, "/")) == ["2 lids are waiting for paint."]
}

test "a round that overloads its carrier back is offered for division" {
  tab = open_sample("/rounds")
  tab.click("Edit Versova")
  set_list(tab, :back, ["Sopan"])
  tab.click("Save")
  expect matters(tab) == ["Sopan has 5 tins coming back, and can take 4."]
  tab.click("Divide round")
  expect tab.texts(css("dialog h2")) == ["Divide Versova"]
}

// No change makes such a pair, but an earlier version of the page did.
fn with_look_alikes(names: [Str], mark: Str) -> Book {
  var book = sample_book()
  for name in names { book = sample.book_with_mark(book, name, mark) }
  sample.paint_all(edit book)
  book
}

test "look-alike marks in a saved book are a matter, until one of them is changed" {
  cases: List<(List<Str>, Str, Str, Str)> = [
    (["Kurla"], "ＡＮ", "Andheri (AN) for Kurla (ＡＮ)", "Mark"),
    (["Fort"], "I", "Nariman Point (1) for Fort (I)", "Mark"),
    (["Gokul"], "I", "Sea View (1) for Gokul (I)", "Mark"),
    (["Esha", "Farid"], "I", "Asha (1) for Esha (I)", "Tin number"),
  ]

  for (names, mark, pair, field) in cases {
    tab = open_book(with_look_alikes(names, mark), "/")
    expect matters(tab) == ["A sorter could take {pair}."]
    tab.click("Pick another mark")
    tab.type(field, "Z")
    tab.click("Save")
    expect not matters(tab).has("A sorter could take {pair}.")
    tab.click("See the lids")
    expect tab.texts(css(".strokes b"))[0] == "Z"
  }
}

test "a train with nobody at work is one matter, and is mended from its card" {
  tab = open_sample("/")
  put_text(tab, example_before_crews)
  tab.visit("/carriers")
  tab.click("Dnyaneshwar Kanse is away")
  expect matters(tab, only_urgent: true) == [
    "33 tins are flagged. Nobody is working the Churchgate local in the morning. Dnyaneshwar Kanse is away.",
    "1 tin is flagged. No round calls at Juhu Tara Court.",
  ]
  tab.click("Find a carrier")
  enlist(tab, :out, "Raghu Thorat")
  tab.click("Save")
  expect sample.flagged(saved_book(tab)) == ["Devika Sen"]
  expect sample.load_of(saved_book(tab), "Raghu Thorat") == "33/33"
}

test "a tin counts against the first train on its way that has nobody at work" {
  var book = sample_book()
  sample.send_away(edit book, ["Vitthal", "Kisan"])
  tab = open_book(book, "/")
  expect matters(tab) == [
    "4 tins are flagged. Nobody is working the Western in the morning. Vitthal is away.",
    "1 tin is flagged. Nobody is working the Town in the morning. Kisan is away.",
  ]
}

test "coming back, the first train is the one nearest the office" {
  var book = sample.book_with_raghu()
  sample.list_for_train(edit book, "Western", ["Vitthal"], [])
  sample.list_for_train(edit book, "Town", ["Tukaram"], ["Kisan", "Raghu"])
  sample.send_away(edit book, ["Kisan", "Raghu"])
  expect matters(open_book(book, "/")) == [
    "4 tins are flagged. Nobody is working the Town in the afternoon. Kisan and Raghu are away.",
    "1 tin is flagged. Nobody is working the Western in the afternoon. Its list is empty.",
  ]
}

test "the train that's blamed is on the quickest way, and none is if there's no way" {
  var book = sample_book()
  calls = ["Andheri", "Church Gate"].map(name => sample.station(book, name))
  book.save_train(none, Train { name: "Fast", calls, crew: Crew {} })
  expect matters(open_book(book, "/"))[0].starts_with("Every active tin has its way")

  book.remove_train(sample.train(book, "Central"))
  sample.send_away(edit book, ["Kisan"])
  expect matters(open_book(book, "/")) == [
    "3 tins are flagged. Nobody is working the Fast in the morning. Its list is empty.",
    "1 tin is flagged. No trains lead from Kurla to Church Gate in the morning.",
  ]
}

test "an overloaded carrier's card opens the train where he holds crates" {
  var book = sample.book_with_shared_town()
  book.set_paused(sample.customer(book, "Farid"), false)
  book.remove_carrier(carrier(book, "Raghu"))
  tab = open_book(book, "/")
  expect matters(tab) == ["Kisan has 5 tins, and can take 4."]
  tab.click("Share crates")
  expect tab.value("Name") == "Town"
}

test "an overloaded carrier's card opens the train where he has most tins, and offers his round" {
  var book = sample.book_with_raghu()
  sample.list_for_train(edit book, "Western", ["Ganpat", "Raghu"], ["Raghu"])
  sample.give(edit book, "Western", "Raghu", ["Nariman Point", "Fort"])
  sample.list_for_train(edit book, "Town", ["Kisan"], ["Ganpat"])
  tab = open_book(book, "/")
  expect matters(tab) == ["Ganpat has 5 tins coming back, and can take 4."]
  expect tab.texts(css(".matters button")) == ["Divide round", "Share crates"]
  tab.click("Share crates")
  expect tab.value("Name") == "Town"
}

test "an overloaded carrier's card offers no round or train where he's only in reserve" {
  var book = sample_book()
  sample.set_limit(edit book, "Baban", 1)
  book.set_paused(sample.customer(book, "Farid"), false)
  sample.list_for_round(edit book, "Versova", ["Ganpat", "Baban"], ["Ganpat"])
  sample.list_for_train(edit book, "Town", ["Kisan", "Baban"], ["Kisan"])
  expect open_book(book, "/").texts(css(".matters li:last-child :is(p, a, button)"))
    == ["Baban has 2 tins, and can take 1.", "See the loads"]
}

type Mishap = away(Text) | no_list(train: Text, trip: Trip) | cancel(Text) | strand(Text)

fn suffer(edit book: Book, mishap: Mishap) {
  match mishap {
    :away(name) => book.set_away(carrier(book, name), true)
    :no_list(name, trip) => {
      id = sample.train(book, name)
      was = copy book.trains[id]
      crew = if trip is :out { Crew { back: was.crew.back } } else { Crew { out: was.crew.out } }
      book.save_train(id, Train { ..was, crew })
    }
    :cancel(name) => book.remove_train(sample.train(book, name))
    :strand(name) => sample.move_door(edit book, name, none)
  }
}

test "Today's cards count just the reasons that the tins' own pages give" {
  set_time_limit(180s)
  var book = sample_book()
  suffer(
    edit book,
    each(
      Mishap.away("Vitthal"),
      :no_list("Central", :out),
      :no_list("Town", :back),
      :cancel("Western"),
    ),
  )
  suffer(
    edit book,
    each(
      Mishap.away("Kisan"),
      :away("Baban"),
      :no_list("Central", :back),
      :cancel("Town"),
      :strand("Gokul"),
    ),
  )
  tab = open_book(book, "/")
  urgent = matters(tab, only_urgent: true)
  var counts = Map<Text, Int>()
  for name in sample.flagged(book) {
    tab.visit(tin_path(book, name))
    counts.increment(tab.texts(css(".journey .alert"))[0].replace(stays_home, ""))
  }

  expect urgent.sorted()
    == counts
      .map((reason, count) => "{count.with_noun("tin is", "tins are")} flagged. {reason}")
      .sorted()
}

// Each card's text, and then its button or link.
fn cards(tab: BrowserTab) -> List<Text> { tab.texts(css(".matters :is(p, a, button)")) }

test "a stopped train's card comes before a gap's, though the first tin is held up by the gap" {
  var book = sample_book()
  sample.move_door(edit book, "Sea View", none)
  sample.send_away(edit book, ["Kisan"])
  expect cards(open_book(book, "/")) == [
    "3 tins are flagged. Nobody is working the Town in the morning. Kisan is away.",
    "Find a carrier",
    "2 tins are flagged. No round calls at Sea View.",
    "Find a round",
  ]
  tab = open_tin(book, "Asha")
  expect tab.texts(css(".journey .alert")) == ["No round calls at Sea View.{stays_home}"]
  expect tab.texts(css(".issued")) == ["No code yet"]
}

test "a gap in the railway has a card that leads to the trains" {
  var book = sample_book()
  book.remove_train(sample.train(book, "Central"))
  tab = open_book(book, "/")
  expect cards(tab) == [
    "1 tin is flagged. No trains lead from Kurla to Church Gate in the morning.",
    "See the trains",
  ]
  tab.click("See the trains")
  expect tab.texts(css(".train strong")) == ["Western", "Town"]
}

test "a stopped train's card names all who are away, and just that train is shown in danger" {
  var book = sample_book()
  listed: List<Str> = ["Kisan", "Baban", "Maruti"]
  sample.list_for_train(edit book, "Town", listed, listed)
  sample.send_away(edit book, listed)
  tab = open_book(book, "/")
  expect matters(tab) == [
    "4 tins are flagged. Nobody is working the Town in the morning. Kisan, Baban and Maruti are away.",
    "1 tin is flagged. Nobody is working Shivaji Park in the morning.",
  ]
  tab.visit("/rounds?of=trains")
  expect tab.texts(css(".train .danger")) == ["Kisan (away), Baban (away), Maruti (away)"]
  expect tab.texts(css(".train .muted")) == ["Vitthal", "Sopan"]
}

test "a stopped train's card doesn't count toward the six gaps that are shown" {
  var book = sample_book()
  office = sample.door(book, "Kohinoor")
  for n in 0..7 {
    home = book.save_door(none, DoorEntry { name: "Home {n}", side: :home, round: none })
    book.save_customer(none, CustomerEntry { name: "New", home, office })
  }

  sample.send_away(edit book, ["Kisan"])
  expect matters(open_book(book, "/"))[6..]
    == ["1 tin is flagged. No round calls at Home 5.", "1 more tin is flagged."]
}
