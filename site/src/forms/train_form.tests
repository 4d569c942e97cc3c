import test_tabs { BrowserTab, css, open_tab }
import ../helpers { matters, open_sample, outlook, set_list }

with test_tabs

fn add_call(tab: BrowserTab, station: Str) {
  tab.type("Next call", station)
  tab.click("Add call")
}

test "a fast train takes the tins that it brings sooner, with no paint" {
  tab = open_sample("/rounds?of=trains")
  tab.click("Add a train")
  tab.type("Name", "Fast")
  add_call(tab, "Andheri")
  expect tab.value("Next call") == ""
  expect tab.texts(css("[aria-label='Next call'] option"))
    == ["Choose a station…", "Church Gate", "Dadar", "Kurla"]
  expect outlook(tab) == ["A train has to call at two stations or more."]
  add_call(tab, "Church Gate")
  set_list(tab, :out, ["Maruti"])
  expect outlook(tab) == ["No codes change."]
  tab.click("Save")
  expect tab.texts(css(".calls")).last() == "Andheri → Church Gate"
  tab.visit("/tins")
  tab.click("Asha")
  expect tab.texts(css(".hands")) == ["2 handovers: Ganpat → Maruti → Tukaram"]
}

test "calls are put in order by the keys, and a train that runs the wrong way flags its tins" {
  tab = open_sample("/rounds?of=trains")
  tab.click("Edit Central")
  tab.press_in(css("[aria-label=Calls] li:first-child button:first-child"), "space")
  tab.press("down")
  tab.press("space")
  expect tab.texts(css(".call")) == ["Dadar", "Kurla"]
  expect outlook(tab).has("1 tin would be flagged, with no way out and back.")
}

test "a last call that's chosen but not added isn't lost" {
  tab = open_sample("/rounds?of=trains")
  tab.click("Edit Western")
  tab.type("Next call", "Church Gate")
  tab.click("Save")
  expect tab.texts(css(".calls"))[0] == "Andheri → Dadar → Church Gate"
}

test "removing a train says how many tins it strands" {
  tab = open_sample("/rounds?of=trains")
  tab.click("Edit Western")
  tab.click("Remove")
  expect tab.is_visible("Removed. That flags 4 tins.")
}

test "a call can be dropped, and a train removed" {
  tab = open_sample("/rounds?of=trains")
  tab.click("Edit Town")
  tab.click("Don't call at Dadar")
  expect tab.texts(css(".call")) == ["Church Gate"]
  tab.click("Remove")
  expect tab.texts(css(".calls")) == ["Andheri → Dadar", "Kurla → Dadar"]
}

test "a train can overload its carrier back alone, and keeps him when it's renamed" {
  tab = open_sample("/rounds?of=trains")
  tab.click("Edit Town")
  set_list(tab, :back, ["Maruti"])
  expect outlook(tab)
    == ["No codes change.", "Maruti would have 5 tins coming back, and can take 4."]
  tab.click("Save")
  tab.click("Edit Town")
  tab.type("Name", "City")
  tab.click("Save")
  expect tab.texts(css(".train small")).last() == "Kisan out, Maruti back"
}

fn overload_card(tab: BrowserTab, name: Str) -> List<Text> {
  cards = matters(tab).filter(card => card.starts_with(name))
  tab.visit("/rounds?of=trains")
  cards
}

test "a carrier who's over going out isn't overloaded coming back without a warning" {
  set_time_limit(120s)
  tab = open_tab("/rounds?of=trains")
  tab.click("Edit Western slow")
  tab.click("Same carriers coming back")
  set_list(tab, :out, ["Raghu Thorat"])
  going_out = outlook(tab)
  tab.click("Save")
  tab.click("Edit Churchgate local")
  set_list(tab, :back, ["Raghu Thorat"])
  expect outlook(tab) == [
    "No codes change.",
    "Raghu Thorat would have 39 tins going out and 33 coming back, and can take 12.",
  ]
  expect going_out
    == ["No codes change.", "Raghu Thorat would have 39 tins going out, and can take 12."]
  tab.click("Save")
  expect tab.texts(css(".toast")).count(it => it == "Saved. Too many tins for Raghu Thorat. ×") == 2
  expect overload_card(tab, "Raghu")
    == ["Raghu Thorat has 39 tins going out and 33 coming back, and can take 12."]

  tab.click("Carriers")
  tab.click("Raghu Thorat")
  tab.type("Name", "Raghunath Thorat")
  expect outlook(tab) == ["No codes change."]
  tab.click("Save")
  expect tab.texts(css(".toast")) == ["Saved. ×"]
}

test "a load's trip is named only while the two loads differ" {
  tab = open_sample("/rounds?of=trains")
  tab.click("Edit Town")
  set_list(tab, :back, ["Ganpat"])
  expect outlook(tab)
    == ["No codes change.", "Ganpat would have 5 tins coming back, and can take 4."]
  tab.click("Save")
  expect overload_card(tab, "Ganpat") == ["Ganpat has 5 tins coming back, and can take 4."]
  tab.click("Edit Town")
  set_list(tab, :out, ["Ganpat"])
  expect outlook(tab) == ["No codes change.", "Ganpat would have 5 tins, and can take 4."]
}
