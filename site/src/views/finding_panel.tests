import test_tabs { css, open_tab }
import ../cases {
  busy_buyer, fattener, february_clearing, four_deliveries, in_2024, with_x_cleared,
}
import ../helpers { plant, ranch, shipment_on, staying }
import ../page_steps { animal_marks, buyer_cards, choose_buyer, open_saved, step_back }
import ../records { Records }

with test_tabs

test "each step back narrows the dates, until the trail ends on cleared land" {
  tab = open_tab("/")
  expect tab.texts(css(".step .count"))
    == ["70–160 of 160", "40–130 of 130", "0–60 of 180", "0 of 90", "0 of 120"]
  expect tab.texts(css(".step .link-badge"))
    == ["Certain", "Certain", "Possible", "No link", "No link"]

  step_back(tab, "3 Jul")
  expect tab.texts(css(".verdict"))
    == ["At least 40 of these 130 head grazed on cleared land, and up to 130 could have."]
  expect tab.texts(css(".reason")) == [
    "No more than 90 could have stayed off cleared land: for example, 40 raised at Santa Luzia, "
      + "30 raised at Três Irmãos and 20 raised at Ipê Roxo.",
    "That many could have come from cleared land in time: for example, 130 from Fim da Linha.",
  ]
  expect animal_marks(tab) == [40, 90, 0]
  expect tab.texts(css(".step strong")) == ["Três Irmãos", "Ipê Roxo"]
  expect tab.texts(css(".step-count")) == ["2 arrivals, the most surely linked first"]
  expect tab.texts(css(".too-late")) == ["Too late: 100 from Três Irmãos, 30 Aug 2025"]

  step_back(tab, "5 May")
  step_back(tab, "12 Mar")
  expect tab.texts(css(".hop strong"))
    == ["Jaburu Meats", "Santa Luzia", "Três Irmãos", "Fim da Linha"]
  expect tab.texts(css(".hop small"))
    == ["all dates", "up to 3 Jul 2025", "up to 5 May 2025", "up to 12 Mar 2025"]
  expect tab.texts(css(".reason"))
    == ["Fim da Linha was cleared on 18 Feb 2025. They left 22 days later."]
  expect tab.is_visible("The trail ends here. No other shipment had arrived by then.")
}

test "a hop on the trail goes back to it, and another buyer starts afresh" {
  tab = open_tab("/")
  step_back(tab, "3 Jul")
  step_back(tab, "5 May")
  tab.click(css(".hop", showing: "Santa Luzia"))
  expect tab.texts(css(".summary h2")) == ["Santa Luzia → Jaburu Meats"]
  choose_buyer(tab, "Seriema Packing")
  expect tab.texts(css(".hop strong")) == ["Seriema Packing"]
  expect tab.texts(css(".summary .link-badge")) == ["Possible"]
}

test "a load with no link says whether the dates or the head counts rule it out" {
  tab = open_tab("/")
  choose_buyer(tab, "Curió Foods")
  step_back(tab, "27 Oct")
  expect tab.has_text(css(".reason"), "the head counts rule it out")
  expect tab.texts(css(".gone")) == ["Already gone: 30 to Pedra Lisa, 12 Jul 2025"]
  step_back(tab, "1 Aug")
  expect tab.has_text(css(".reason"), "No chain of shipments")
}

test "a buyer's finding takes in its direct and its indirect supply" {
  tab = open_tab("/")
  choose_buyer(tab, "Tucano Beef")
  expect tab.texts(css(".verdict"))
    == ["At least 45 of these 285 head grazed on cleared land, and up to 110 could have."]
  expect animal_marks(tab) == [45, 65, 175]
}

test "a hop has both ends of its dates, and only arrivals between them can be followed" {
  set_time_limit(120s)
  tab = open_saved(fattener(30))
  step_back(tab, "1 Jul")
  expect tab.texts(css(".hop small")) == ["all dates", "3 Mar 2024 to 2 May 2024"]
  expect tab.texts(css(".too-early")) == ["Too early: 50 from C, 1 Jan 2024"]
  expect tab.texts(css(".too-late")) == ["Too late: 50 from C, 20 Jun 2024"]
  expect tab.texts(css(".step strong")) == ["X"]
}

test "a delivery that the stays rule out says so" {
  set_time_limit(120s)
  tab = open_saved(four_deliveries(30, 90))
  step_back(tab, "31 May")
  expect tab.has_text(css(".reason"), "in date order and within the stays.")
  expect tab.is_visible("The trail ends here. No other shipment arrived on those dates.")
}

test "a trail that ends at a clearing's month gives no count of days" {
  set_time_limit(120s)
  tab = open_saved(february_clearing("03-01"))
  expect tab.texts(css("[data-site=X] .detail")) == ["cleared Feb 2024"]
  step_back(tab, "1 Apr")
  step_back(tab, "1 Mar")
  expect tab.texts(css(".reason")) == ["X was cleared in Feb 2024. They left later."]
}

test "a stay may reach back before the first year" {
  set_time_limit(120s)
  tab = open_saved(Records {
    places: [staying(ranch("F", none), none, 3650), plant("P")],
    shipments: [shipment_on("0001-01-01", "S1", "F", "P", 1)],
  })

  step_back(tab, "1 Jan")
  expect tab.texts(css(".hop small")) == ["all dates", "before the year 0 to 1 Jan 0001"]
}

test "a busy buyer's list gives its count, and starts with the certain link" {
  set_time_limit(120s)
  tab = open_saved(busy_buyer())
  expect buyer_cards(tab) == ["P: Certain, 30–780 of 1,530 head"]
  expect tab.texts(css(".step-count")) == ["151 deliveries, the most surely linked first"]
  expect tab.texts(css(".step strong"))[..3] == ["F", "R1", "R2"]
}

test "up to 200 head are drawn as faces, up to 800 as dots, and more as a bar" {
  set_time_limit(120s)
  for (head, faces, dots, bars) in [
    (200, 200, 0, 0), (201, 0, 201, 0), (800, 0, 800, 0), (801, 0, 0, 1),
  ] {
    tab = open_saved(with_x_cleared("2023", in_2024([], [("03-01", "X", "P", head)])))
    expect tab.count(css(".summary .herd.faces span")) == faces
    expect tab.count(css(".summary .herd:not(.faces) span")) == dots
    expect tab.count(css(".summary .range-bar")) == bars
  }
}
