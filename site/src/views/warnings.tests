import test_tabs { css, open_tab }
import ../cases { fattener, in_2024 }
import ../helpers { cleared_in, cleared, plant, ranch, records_of, shipment_on, staying }
import ../page_steps {
  buyer_cards, download_and_load_again, download_file, open_saved, open_screen, own_herd_field,
  save_edit, save_in_another_tab, step_back,
}
import ../records { Place, Records }

test "a herd count that's too small is reported, and makes nothing more certain" with test_tabs {
  set_time_limit(120s)
  tab = open_tab("/")
  expect tab.count(css(".alert")) == 0
  step_back(tab, "3 Jul")
  save_edit(tab, "the ranch", own_herd_field(), "5")

  // It took in 20, 150 and 100, and sent out 130 and 160.
  expect tab.texts(css(".shortfalls li"))
    == ["Santa Luzia had shipped 15 head more than it had by 5 Nov 2025."]
  expect tab.texts(css(".summary .link-badge")) == ["Possible"]
}

// One of the two must have had ten head. If it was A, then those may be the ten that P bought.
test "a swap between empty ranches is reported, and makes no link certain" with test_tabs {
  set_time_limit(120s)
  records = records_of(
    [cleared("X", 5), ranch("A", 0), ranch("B", 0), plant("P")],
    [(1, "A", "B", 10), (1, "B", "A", 10), (6, "X", "A", 10), (7, "A", "P", 10)],
  )

  tab = open_tab("/")
  save_in_another_tab(tab, records)
  expect buyer_cards(tab) == ["P: Possible, 0–10 of 10 head"]
  expect tab.texts(css(".alert strong")) == ["The head counts don't add up at 2 ranches."]
  expect tab.texts(css(".shortfalls button")) == ["A", "B"]
  expect tab.has_text(css(".shortfalls"), "A and B sent cattle round in a circle on 1 Jan 2025,")

  tab.click(css(".shortfalls button", text: "B"))
  tab.type(own_herd_field(), "10")
  tab.click("Save")
  expect tab.count(css(".alert")) == 0 and buyer_cards(tab) == ["P: Certain, 10 of 10 head"]
}

test "twins that were saved open as two places, and the page says what it renamed" with test_tabs {
  set_time_limit(120s)
  twin = "Santa\u{a0}Luzia"
  tab = open_saved(Records {
    places: [
      cleared_in("X", "2024-01-10"),
      ranch("Santa Luzia", none),
      plant("P"),
      ranch(twin, none),
    ],
    shipments: [
      shipment_on("2024-02-01", "S1", "X", "Santa Luzia", 30),
      shipment_on("2024-03-01", "S2", twin, "P", 30),
    ],
  })

  expect tab.texts(css(".renamings li"))
    == ["A place called “Santa Luzia” is now “Santa Luzia (2)”."]
  expect buyer_cards(tab) == ["P: No link, 0 of 30 head"]

  open_screen(tab, "Shipments")
  save_edit(tab, "S2", "Head count", "25")
  tab.reload()
  expect tab.count(css(".alert")) == 0

  download_and_load_again(tab)
  expect tab.is_visible("Loaded 4 places and 2 shipments.")
  open_screen(tab, "Shipments")
  expect tab.texts(css("tbody tr")) == [
    "S1 1 Feb 2024 X Santa Luzia 30 30 30 Certain",
    "S2 1 Mar 2024 Santa Luzia (2) P 25 0 0 No link",
  ]
}

test "shipments that were saved with twin IDs are both kept" with test_tabs {
  set_time_limit(120s)
  var records = records_of([cleared("X", 5), plant("P")], [(1, "X", "P", 10), (6, "X", "P", 30)])
  records.shipments[1].id = "S\u{ad}0"
  tab = open_saved(records)
  expect tab.texts(css(".renamings li")) == ["A shipment called “S\u{ad}0” is now “S\u{ad}0 (2)”."]
  expect buyer_cards(tab) == ["P: Certain, 30 of 40 head"]
}

test "a ranch that its stays leave short is reported, and its record keeps them" with test_tabs {
  set_time_limit(120s)
  tab = open_saved(fattener(46))
  expect tab.texts(css(".shortfalls li"))
    == ["F was 1 head short by 1 Jul 2024, given its stays of 60 to 120 days."]
  expect tab.has_text(css(".alert"), "Its ranch's stays aren't used either.")
  expect buyer_cards(tab) == ["P: Possible, 0–40 of 46 head"]
  step_back(tab, "1 Jul")
  expect tab.count(css(".step")) == 3

  expect download_file(tab, "findings").lines().filter(line => line.contains("Counts"))
    == ["S4,2024-07-01,F,P,46,0,40,Possible,Counts don't add up at F"]
  expect download_file(tab, "places").lines()[3] == "F,ranch,5,,60,120"
  tab.click("Edit the ranch")
  expect tab.value(own_herd_field()) == "5"
  expect tab.value("Shortest stay") == "60" and tab.value("Longest stay") == "120"
}

// A's own ten have to start the swap, so they come back as arrivals, which must leave by 6 January.
fn swap_and_deliver(date: Str) -> Records {
  in_2024(
    [staying(ranch("A", 10), none, 5), ranch("B", 0)],
    [("01-01", "A", "B", 10), ("01-01", "B", "A", 10), (date, "A", "P", 1)],
  )
}

test "a circle that's stuck because of a stay says so" with test_tabs {
  set_time_limit(120s)
  expect open_saved(swap_and_deliver("01-07")).texts(css(".shortfalls li")) == [
    "A and B sent cattle round in a circle on 1 Jan 2024, "
      + "and no order of the trucks was found that their herds could have filled within their stays.",
  ]
  expect open_saved(swap_and_deliver("01-06")).count(css(".alert")) == 0
}
