import json
import test_tabs { css, open_tab }
import ../helpers { cleared, plant, ranch, records_of }
import ../page_steps { step_back }

test "a herd count that's too small is reported, and makes nothing more certain" with test_tabs {
  set_time_limit(120s)
  tab = open_tab("/")
  expect tab.count(css(".alert")) == 0
  step_back(tab, "3 Jul")
  tab.click("Edit the ranch")
  tab.type(css("#own-herd"), "5")
  tab.click("Save")

  // It took in 20, 150 and 100, and sent out 130 and 160.
  expect tab.texts(css(".shortfalls li"))
    == ["Santa Luzia had shipped 15 head more than it had by 5 Nov 2025."]
  expect tab.texts(css(".summary .link-badge")) == ["Possible"]
}

// One of the two must have had ten head. If it was A, then those may be the ten that P bought.
test "a swap between empty ranches is reported, and makes no link certain" with test_tabs {
  set_time_limit(120s)
  records = records_of(
    [cleared("X", 5), ranch("A", 0), ranch("B", 0), plant("P")],
    [(1, "A", "B", 10), (1, "B", "A", 10), (6, "X", "A", 10), (7, "A", "P", 10)],
  )

  tab = open_tab("/")
  tab.store(:local, "ranch-records", json.encode(records))
  expect tab.texts(css(".buyer .link-badge")) == ["Possible"]
  expect tab.texts(css(".alert strong")) == ["The head counts don't add up at 2 ranches."]
  expect tab.texts(css(".shortfalls button")) == ["A", "B"]
  expect tab.has_text(css(".shortfalls"), "A and B sent cattle round in a circle on 1 Jan 2025,")

  tab.click(css(".shortfalls button", text: "B"))
  tab.type(css("#own-herd"), "10")
  tab.click("Save")
  expect tab.count(css(".alert")) == 0 and tab.texts(css(".buyer .link-badge")) == ["Certain"]
}
