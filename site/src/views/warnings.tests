import test_tabs { css, open_tab }
import ../page_steps { step_back }

test "a herd count that's too small is reported, and makes nothing more certain" with test_tabs {
  set_time_limit(120s)
  tab = open_tab("/")
  expect tab.count(css(".alert")) == 0
  step_back(tab, "3 Jul")
  tab.click("Edit the ranch")
  tab.type(css("#own-herd"), "5")
  tab.click("Save")

  // It took in 20, 150 and 100, and sent out 130 and 160.
  expect tab.texts(css(".shortfalls li"))
    == ["Santa Luzia had shipped 15 head more than it had by 5 Nov 2025."]
  expect tab.texts(css(".summary .link-badge")) == ["Possible"]
}
