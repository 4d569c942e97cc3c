import test_tabs { css, wait }
import ../helpers { open_sample, open_tin, stays_home }
import ../rules/book { Book }
import ../rules/sample { sample_book }

with test_tabs

test "the relay out lists each sorting point, with the mark that's read there" {
  tab = open_tin(sample_book(), "Dev")
  expect tab.texts(css(".lid text")) == ["AN", "A", "3", "CG", "2", "BH", "1"]
  expect tab.texts(css(".hands")) == ["3 handovers: Ganpat → Vitthal → Kisan → Baban"]
  expect tab.texts(css(".steps .mark")) == ["CG", "CG", "CG", "2", "BH", "1"]
  expect tab.texts(css(".steps strong")) == [
    "Gokul",
    "Andheri platform",
    "Dadar platform",
    "Church Gate platform",
    "Church Gate yard",
    "Fort round",
    "Bombay House lobby",
  ]
  expect tab.texts(css(".steps .action")) == [
    "Ganpat collects it on the Versova round.",
    "Vitthal takes it on the Western.",
    "Kisan takes it on the Town.",
    "It leaves the railway.",
    "Baban takes it on the Fort round.",
    "It's left at Bombay House.",
    "It reaches Dev.",
  ]
}

test "the relay back reads the home marks" {
  tab = open_tin(sample_book(), "Dev")
  tab.click("Back")
  expect tab.texts(css(".hands")) == ["3 handovers: Baban → Kisan → Vitthal → Ganpat"]
  expect tab.texts(css(".steps .mark")) == ["AN", "AN", "AN", "A", "3"]
}

test "the map picks out just the tracks and stations on the route" {
  tab = open_tin(sample_book(), "Esha")
  expect tab.texts(css(".visited .station-name")) == ["Kurla", "Dadar", "Church Gate"]
  expect tab.count(css(".track")) == 3 and tab.count(css(".ridden")) == 2
  expect tab.attribute(css(".ridden.line-2"), "d") == "M300 250Q200 325 100 400"
  expect tab.attribute(css(".ridden.line-3"), "d") == "M100 400Q200 475 300 550"
}

test "following a tin lights each mark in turn, and stops at the end" {
  tab = open_tin(sample_book(), "Dev")
  expect tab.count(css(".lid .lit")) == 0
  tab.click("Follow it")
  expect tab.texts(css(".lid .lit")) == ["CG"]
  wait(5s)
  expect tab.texts(css(".lid .lit")) == ["2"]
  wait(1m)
  expect tab.texts(css("[aria-current=step] .action")) == ["It reaches Dev."]
  expect tab.is_visible("Follow it")
}

test "turning round while following stops at the start of the other trip" {
  tab = open_tin(sample_book(), "Dev")
  tab.click("Follow it")
  wait(2s)
  tab.click("Back")
  wait(10s)
  expect tab.texts(css("[aria-current=step] strong")) == ["Bombay House"]
}

test "a tin that isn't travelling says why" {
  var book = sample_book()
  book.set_away(sample.carrier(book, "Kisan"), true)
  expect open_tin(book, "Asha").texts(css(".journey .alert")) == [
    "Nobody is working the Town in the morning. Kisan is away. The tin stays at home until that's mended.",
  ]
  expect open_tin(book, "Farid").has_text(css(".journey .alert"), "paused")
}

fn reason_shown(book: Book, name: Str) -> Text {
  open_tin(book, name).texts(css(".journey .alert"))[0].replace(stays_home, "")
}

test "each tin's page names the first train on its own way that has nobody at work" {
  var book = sample_book()
  sample.send_away(edit book, ["Kisan"])
  expect reason_shown(book, "Dev") == "Nobody is working the Town in the morning. Kisan is away."
  sample.send_away(edit book, ["Kisan", "Vitthal"])
  expect reason_shown(book, "Dev")
    == "Nobody is working the Western in the morning. Vitthal is away."
  expect reason_shown(book, "Esha") == "Nobody is working the Town in the morning. Kisan is away."
}

test "a tin's page tells a train with an empty list from one that isn't there" {
  var book = sample_book()
  sample.list_for_train(edit book, "Town", ["Kisan"], [])
  expect reason_shown(book, "Dev")
    == "Nobody is working the Town in the afternoon. Its list is empty."
  book.remove_train(sample.train(book, "Town"))
  expect reason_shown(book, "Dev") == "No trains lead from Andheri to Church Gate in the morning."
}

test "an address for a tin that has gone says so" {
  expect open_sample("/tins/999").is_visible("That tin isn't in the book")
}

test "a tin stays aboard through a station, and the marker goes with it" {
  var book = sample_book()
  sample.add_call(edit book, "Western", "Church Gate")
  tab = open_tin(book, "Asha")
  expect tab.attribute(css(".marker"), "style") == "translate: 100px 100px;"
  tab.click(css(".steps button", showing: "Dadar platform"))
  expect tab.texts(css("[aria-current=step] .action")) == ["It stays on the Western."]
  expect tab.attribute(css(".marker"), "style") == "translate: 100px 400px;"

  // The Town train shares that stretch, so its track bends to be seen.
  expect tab.attribute(css(".track.line-3:not(.ridden)"), "d") == "M100 400Q189 489 300 550"
}

test "a tin whose home and office share a station needs no train" {
  var book = sample_book()
  sample.move_round(edit book, "Versova", "Dadar")
  sample.list_for_round(edit book, "Versova", ["Maruti"], ["Maruti"])
  tab = open_tin(book, "Bina")
  expect tab.texts(css(".hands")) == ["0 handovers: Maruti"]
  expect tab.texts(css(".steps .action"))[1] == "It needs no train."
}

test "a journey shows the second sorting, and who really has the tin" {
  tab = open_tin(sample.book_with_shared_town(), "Dev")
  expect tab.texts(css(".hands")) == ["3 handovers: Ganpat → Vitthal → Raghu → Baban"]
  expect tab.texts(css(".steps .mark")) == ["CG", "CG", "2", "CG", "2", "BH", "1"]
  expect tab.texts(css(".steps strong"))[2..4]
    == ["Dadar platform", "Dadar platform, pile for Church Gate"]
  expect tab.texts(css(".steps .action"))[2..4] == [
    "It's in the pile for Church Gate, which is sorted by round.",
    "Raghu takes it on the Town.",
  ]
  tab.click(css(".steps button", showing: "Raghu takes it"))
  expect tab.attribute(css(".marker"), "style") == "translate: 100px 400px;"
  tab.click("Back")
  expect tab.texts(css(".steps .mark")) == ["AN", "AN", "AN", "A", "3"]
}

test "a crate stays with its carrier through a station" {
  var book = sample.book_with_raghu()
  sample.add_call(edit book, "Western", "Church Gate")
  sample.list_for_train(edit book, "Western", ["Vitthal", "Raghu"], ["Vitthal"])
  sample.give(edit book, "Western", "Raghu", ["Fort"])
  tab = open_tin(book, "Dev")
  expect tab.texts(css(".hands")) == ["2 handovers: Ganpat → Raghu → Baban"]
  expect tab.texts(css(".steps .action"))[4] == "It stays with Raghu on the Western."
}
