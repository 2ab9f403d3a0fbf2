import test_tabs { css, open_tab }
import ../cases { busy_buyer, fattener, in_2024, with_x_cleared }
import ../helpers { ranch }
import ../page_steps { choose_buyer, open_saved, step_back }

with test_tabs

test "the timeline has the buyer's suppliers, and each load's bounds" {
  tab = open_tab("/")
  choose_buyer(tab, "Tucano Beef")
  expect tab.texts(css(".lane-name")) == [
    "Tucano Beef", "Pedra Lisa", "Terra Nova", "Ipê Roxo", "Fim da Linha", "Lagoa Seca",
    "Morro Alto",
  ]
  expect tab.attribute(css(".arrow.too_late"), "data-load") == "S17"
  expect tab.texts(css(".arrow-label.is-certain"))
    == ["35 of 35", "30 of 30", "30 of 30", "45 of 45"]
  expect tab.texts(css(".arrow-label.is-possible")) == ["0–65 of 140"]
  expect tab.texts(css(".arrow-label.is-unlinked")) == ["too late", "0 of 100"]
}

test "clicking a load takes the trail to it, unless it came too late" {
  tab = open_tab("/")
  tab.click(css("[data-load=S07] text"))
  expect tab.texts(css(".arrow-label.followed")) == ["120–150 of 150", "40–130 of 130"]
  expect tab.texts(css(".arrow-label.leading")) == ["160 of 160"]
  expect tab.texts(css("[data-load=S22] text")) == ["too late"]
  tab.click(css("[data-load=S22] text"))
  expect tab.texts(css(".hop strong")) == ["Jaburu Meats", "Santa Luzia", "Três Irmãos"]
}

// The scale has 326 days in 735 units, and starts with 20 January at 210.
test "arrows, clearings and veils are drawn at their dates and between their lanes" {
  tab = open_tab("/")
  tab.set_reduced_motion(true)
  tab.click(css("[data-load=S07] text"))
  expect tab.attribute(css(".arrow[data-load=S07]"), "transform") == "translate(446 0)"
  expect tab.attribute(css("[data-site='Fim da Linha'] .stumps"), "x") == "275"
  for (ranch, x) in [
    ("Santa Luzia", 579), ("Três Irmãos", 446), ("Fim da Linha", 324), ("Palmeiral", 170),
  ] {
    expect tab.attribute(css("[data-site='{ranch}'] .veil"), "style") == "translate: {x}px;"
  }

  start = tab.bounding_box(css("[data-load=S07] circle"))
  expect start.overlaps(tab.bounding_box(css("[data-site='Três Irmãos'] .forest")))
  land = tab.bounding_box(css("[data-site='Santa Luzia'] .forest"))
  expect (tab.bounding_box(css("[data-load=S07] .tip")).y - land.y - land.height).abs() < 1.0
}

test "the timeline's captions, tips and months come from the records" {
  tab = open_tab("/")
  expect tab.texts(css(".lane .group")) == ["Direct suppliers", "The ranch before", "3 hops back"]
  for (ranch, detail) in [
    ("Santa Luzia", "own herd of 40"),
    ("Ponte Velha", "herd size unknown"),
    ("Terra Nova", "cleared 20 May 2025"),
  ] {
    expect tab.texts(css("[data-site='{ranch}'] .detail")) == [detail]
  }

  expect tab.attribute(css(".tick-label", text: "May"), "x") == "442"
  expect tab.attribute(css(".arrow[data-load=S23]"), "data-tip")
    == "S23: Bela Vista → Jaburu Meats, 8 Oct 2025. "
      + "Up to 60 of these 180 head could have grazed on cleared land, but perhaps none did."
}

// The scale has 182 days in 735 units, and starts with 1 January at 210.
test "the timeline shows a ranch's stays, and fades what they rule out" {
  set_time_limit(120s)
  tab = open_saved(fattener(30))
  step_back(tab, "1 Jul")
  expect tab.texts(css(".lane .stay")) == ["stays 60 to 120 days"]
  expect tab.texts(css(".arrow-label")) == ["too early", "40 of 40", "too late", "25–30 of 30"]
  expect tab.texts(css(".is-past .lane-name")) == ["C"]
  expect ["x", "width"].map(name => tab.attribute(css(".gap"), name) else "") == ["170", "290"]
  expect ["x", "width"].map(name => tab.attribute(css(".wait"), name) else "") == ["702", "243"]

  for id in ["S1", "S3"] { tab.click(css("[data-load={id}] text")) }
  expect tab.texts(css(".hop strong")) == ["P", "F"]
}

// The scale is as above, so 1 January is at 210 and 1 February at 335.
test "a month or a year starts on the timeline at its first day" {
  set_time_limit(120s)
  for (date, label, x) in [("2024-02", "Feb 2024", "335"), ("2024", "2024", "210")] {
    tab = open_saved(with_x_cleared(date, fattener(30)))
    expect tab.texts(css("[data-site=X] .detail")) == ["cleared {label}"]
    expect tab.attribute(css("[data-site=X] .stumps"), "x") == x
  }
}

test "a busy buyer's timeline has the first few deliveries, each with its chain" {
  set_time_limit(120s)
  tab = open_saved(busy_buyer())
  expect tab.texts(css(".lane-name")) == ["P", "R1", "R2", "R3", "R4", "R5", "F", "X", "Y"]
  expect tab.count(css(".arrow")) == 12
  for id in ["S1", "S2"] {
    expect tab.texts(css("[data-load={id}] text")) == ["30 of 30"]
  }

  expect tab.texts(css(".crowded")) == [
    "There's no room for everything, so only 6 of the 151 in the list are drawn. "
      + "The timeline leaves out 290 shipments and 145 ranches. "
      + "The bounds count them all, and stepping back brings others into view.",
  ]
}

test "the timeline shortens a name of over 18 characters, and the list doesn't" {
  set_time_limit(120s)
  (rita, maria) = ("Fazenda Santa Rita", "Fazenda Santa Maria")
  tab = open_saved(
    in_2024(
      [ranch(rita, none), ranch(maria, none)],
      [("03-01", rita, "P", 10), ("03-01", maria, "P", 10)],
    )
  )

  expect tab.texts(css(".lane-name")) == ["P", rita, "Fazenda Santa Mar…"]
  expect tab.texts(css(".step strong")) == [rita, maria]
}
