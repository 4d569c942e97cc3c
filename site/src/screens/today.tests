import test_tabs { css, open_tab }
import ../helpers { matters, open_book, open_sample, set_list, stays_home }
import ../rules/book { Book }

with test_tabs

test "a first visit's three matters can all be seen to from the first screen" {
  tab = open_tab("/")
  expect tab.texts(css(".totals dd")) == ["57", "3", "1"]
  expect matters(tab) == [
    "1 tin is flagged. No round calls at Juhu Tara Court.",
    "Ganpat Medge has 17 tins, and can take 10.",
    "2 lids are waiting for paint.",
  ]
  tab.click("Find a round")
  tab.type("Round", "Andheri: Versova")
  tab.click("Save")
  tab.click("Divide round")
  set_list(tab, :out, ["Raghu Thorat"])
  tab.click("Divide")
  tab.click("See the lids")
  tab.click("All painted")
  tab.click("Today")
  expect tab.texts(css(".totals dd")) == ["58", "3", "0"]
  expect tab.count(css(".matters li")) == 1 and tab.count(css(".calm")) == 1
}

test "showing another tin passes over the paused one, and comes round again" {
  tab = open_sample("/")
  for name in ["Asha", "Bina", "Chetan", "Dev", "Esha", "Asha"] {
    expect tab.texts(css("h2")) == ["{name}'s tin"]
    tab.click("Show another")
  }
}

test "an empty book shows where to begin" {
  tab = open_book(Book(), "/")
  tab.click("Enter your carriers")
  tab.click("Add a carrier")
  tab.type("Name", "Sopan")
  tab.click("Save")
  tab.click("Today")
  expect tab.texts(css("li:has(.badge) a")) == ["Enter your carriers"]
}

test "a tin that's being followed on Today gives its card's reason once it's flagged" {
  tab = open_sample("/")
  tab.click("Show another")
  open_tab("/carriers").click("Vitthal is away")
  reason = "Nobody is working the Western in the morning. Vitthal is away."
  expect matters(tab) == ["4 tins are flagged. {reason}"]
  expect tab.texts(css(".journey .alert")) == ["{reason}{stays_home}"]
}
