import test_tabs { css, open_tab }
import ../cases { february_clearing, in_2024, with_x_cleared }
import ../helpers { cleared, cleared_in, plant, ranch, records_of, shipment_on, staying }
import ../page_steps { buyer_cards, card_routes, open_saved, save_in_another_tab }
import ../records { Place, Records }

with test_tabs

// Santa Luzia sent Jaburu 290 head and only ever had 90 that could have stayed off cleared land.
// At most it had 250 that hadn't, and Bela Vista had 60.
test "the buyers are ranked, each with its bounds" {
  tab = open_tab("/")
  expect buyer_cards(tab) == [
    "Jaburu Meats: Certain, 200–310 of 680 head",
    "Tucano Beef: Certain, 45–110 of 285 head",
    "Seriema Packing: Possible, 0–120 of 210 head",
    "Curió Foods: No link, 0 of 250 head",
  ]
  expect card_routes(tab)[..4] == [
    "Direct: none",
    "Indirect: certain, 200–310",
    "Direct: certain, 45",
    "Indirect: possible, 0–65",
  ]
}

test "a buyer's bar is divided at its bounds" {
  tab = open_tab("/")
  for (link, head) in [("certain", 200), ("possible", 110), ("unlinked", 370)] {
    expect tab.attribute(css(".buyer:first-child .fill.is-{link}"), "style") == "flex-grow: {head};"
  }
}

// All ten grazed at X. If they left A before it was cleared that day, then P's link is indirect.
test "a delivery on its ranch's clearing day isn't called certainly direct" {
  records = records_of(
    [cleared("X", 1), Place { ..cleared("A", 5), own_herd: 0 }, plant("P")],
    [(3, "X", "A", 10), (5, "A", "P", 10)],
  )

  tab = open_tab("/")
  save_in_another_tab(tab, records)
  expect card_routes(tab) == ["Direct: none", "Indirect: none", "Direct or indirect: certain, 10"]
}

test "a clearing's month counts from its first day, and is certain after its last" {
  set_time_limit(120s)
  for (sent_on, expected) in [
    ("01-31", "No link, 0 of 35 head"),
    ("02-01", "Possible, 0–30 of 35 head"),
    ("02-29", "Possible, 0–30 of 35 head"),
    ("03-01", "Certain, 25–30 of 35 head"),
  ] {
    expect buyer_cards(open_saved(february_clearing(sent_on))) == ["P: {expected}"]
  }
}

test "a delivery is direct after a clearing's year, and could be either within it" {
  set_time_limit(120s)
  var records = Records {
    places: [cleared_in("X", "2023"), plant("P")],
    shipments: [
      shipment_on("2022-12-31", "S1", "X", "P", 20),
      shipment_on("2024-01-01", "S2", "X", "P", 40),
    ],
  }

  tab = open_saved(records)
  expect tab.texts(css(".step .link-badge")) == ["Certain", "No link"]
  expect tab.texts(css(".step .count")) == ["40 of 40", "0 of 20"]
  expect buyer_cards(tab) == ["P: Certain, 40 of 60 head"]
  expect card_routes(tab) == ["Direct: certain, 40", "Indirect: none"]

  records.shipments.push(shipment_on("2023-12-31", "S3", "X", "P", 7))
  expect card_routes(open_saved(records))
    == ["Direct: certain, 40", "Indirect: none", "Direct or indirect: possible, 0–7"]
}

test "stays can make a link to a clearing's year certain" {
  set_time_limit(120s)
  records = in_2024(
    [staying(ranch("F", 5), 60, 120), ranch("C", none)],
    [("01-01", "C", "F", 50), ("04-01", "X", "F", 40), ("07-01", "F", "P", 30)],
  )

  expect buyer_cards(open_saved(with_x_cleared("2023", records)))
    == ["P: Certain, 25–30 of 30 head"]
}
