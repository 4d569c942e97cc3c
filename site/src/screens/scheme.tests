import test_tabs { BrowserTab, css }
import ../helpers { open_sample, outlook }
import ../rules/scheme { Kind }

with test_tabs

test "a new alphabet needs no paint unless the old marks are redrawn" {
  tab = open_sample("/scheme")
  tab.click("Change marks for Home rounds")
  tab.click("Shapes: ● ▲ ■")
  expect outlook(tab) == ["No codes change."]
  tab.click("Redraw the marks that are already in use")
  expect outlook(tab)[..2]
    == ["6 codes change, keeping 36 of 42 marks.", "AN-A-1/CG-1-ET-1 → AN-●-1/CG-1-ET-1"]
  expect outlook(tab).last() == "and 3 more"
  tab.click("Save")
  expect tab.texts(css("figcaption")) == ["AN-●-1/CG-1-ET-1"]
  expect tab.texts(css("nav .badge")) == ["6"]
}

test "the service's own marks are checked, kept and then issued" {
  tab = open_sample("/scheme")
  tab.click("Change marks for Tin numbers")
  tab.click("Our own")
  expect outlook(tab) == ["Type some marks, with spaces between them."]
  tab.type("Our marks, in order", "x long")
  expect outlook(tab)[0].starts_with("A mark has up to 3")
  tab.type("Our marks, in order", "x, y z")
  tab.click("Save")
  tab.click("Change marks for Tin numbers")
  expect tab.is_checked("Our own") and tab.value("Our marks, in order") == "X Y Z"
  tab.click("Redraw the marks that are already in use")
  tab.click("Save")
  tab.visit("/tins")
  expect tab.texts(css("tbody .paint-black")) == ["X", "X", "X", "X", "Y", "Y"]
}

test "pointing at a kind of mark lights it on the lid" {
  tab = open_sample("/scheme")
  tab.hover(css(".kind strong", text: "Stations"))
  expect tab.texts(css(".lid .lit")) == ["AN", "CG"]
}

test "the keyboard finds a kind of mark on the lid too" {
  tab = open_sample("/scheme")
  tab.focus("Change marks for Stations")
  expect tab.texts(css(".lid .lit")) == ["AN", "CG"]
}

fn lit_places(tab: BrowserTab) -> List<Bool> {
  List.filled_by(7, i => tab.count(css("figcaption b.lit:nth-of-type({i + 1})")) == 1)
}

test "the focus lights whatever the pointer does, for as long as it's there" {
  (mouse, keys) = (open_sample("/scheme"), open_sample("/scheme"))
  for kind in Kind.all {
    mouse.hover(css(".kind strong", text: kind.label))
    keys.focus("Change marks for {kind.label}")
    expect lit_places(keys) == lit_places(mouse) and lit_places(keys).has(true)
  }

  keys.focus("Download a copy")
  expect keys.count(css(".lit")) == 0
}
