import test_tabs { css, open_tab, role }
import ../secretary { enter, headline, reasons }

with test_tabs

test "a settled answer itself says when a latecomer could reopen it" {
  tab = open_tab("/")
  enter(tab, "Yes", "5")
  expect headline(tab) == "The motion carries. Settled"
  expect reasons(tab)[3..] == ["If 1 absent member came in, the result would be open again."]

  enter(tab, "Yes", "6")
  expect headline(tab) == "The motion carries. Settled" and reasons(tab).size == 3
  expect not tab.has_text(css(".answer"), "came in") and not tab.has_text(css(".answer"), "arrival")
}

test "the warning doesn't move the chairs from under the pointer" {
  tab = open_tab("/")
  before = tab.bounding_box("Hiro: Yet to vote")
  enter(tab, "Yes", "5")
  expect reasons(tab).size == 4 and tab.bounding_box("Hiro: Yet to vote") == before
}

test "the answer isn't called settled while a number that she can see isn't entered" {
  tab = open_tab("/")
  tab.resize(390, 800)
  enter(tab, "Yes", "5")
  tab.type(role(:field, "Yes"), "3")
  expect tab.texts(css(".answer .tag, .ticker")) == ["Not entered yet", "Not entered yet"]
  expect not tab.has_text(css(".answer"), "Settled")

  tab.type(role(:field, "Yes"), "5")
  expect headline(tab) == "The motion carries. Settled"
  enter(tab, "Yes", "3")
  expect headline(tab) == "It could go either way. Not settled"
  tab.type("Majority: fraction", "2/3")
  expect tab.texts(css(".answer .tag, .ticker")) == ["Not entered yet", "Not entered yet"]
}
