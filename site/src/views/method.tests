import test_tabs { css, open_tab }
import ../page_steps { animal_marks, open_screen }

test "the experiment goes from certain to possible to no link" with test_tabs {
  tab = open_tab("/")
  open_screen(tab, "How it works")
  expect tab.texts(css(".verdict .link-badge")) == ["Certain"] and animal_marks(tab) == [20, 20, 10]
  tab.type("Raised", "50")
  expect tab.texts(css(".verdict .link-badge")) == ["Possible"] and animal_marks(tab) == [0, 40, 10]
  tab.type("Sold", "100")
  expect tab.has_text(css(".method"), "It sold 90, which was all it had")
  expect animal_marks(tab) == [40, 0, 50]
  tab.click("It sold before it bought")
  expect tab.texts(css(".verdict .link-badge")) == ["No link"] and animal_marks(tab) == [0, 0, 50]
}

test "the page warns of what a wrong stay can do" with test_tabs {
  tab = open_tab("/")
  open_screen(tab, "How it works")
  expect tab.is_visible(
    "A wrong stay that nothing contradicts can hide a link, or make one look certain."
  )
}

test "the page gives the three forms of a clearing date, and how they count" with test_tabs {
  tab = open_tab("/")
  open_screen(tab, "How it works")
  expect tab.has_text(
    css(".method"),
    "a day, a month or a year, such as 2025-03-31, 2025-03 or 2025.",
  )
  expect tab.has_text(css(".method"), "that alone makes a link possible, and not certain.")
}
