import test_tabs { css, open_tab }
import ../secretary { enter, headline }

with test_tabs

test "a fixed number of yes votes that was only tried doesn't stay in force" {
  tab = open_tab("/")
  tab.click("New")
  enter(tab, "Yes", "4")
  enter(tab, "No", "3")
  expect headline(tab) == "The motion carries. Settled"

  tab.click("Majority: a number")
  expect tab.value("Yes votes needed") == "4" and headline(tab) == "The motion carries. Settled"
  enter(tab, "Yes votes needed", "5")
  expect headline(tab) == "The motion fails. Settled"

  tab.click("Majority: more than")
  expect tab.value("Majority: fraction") == "1/2" and tab.value("Minimum yes votes") == "1"
  expect headline(tab) == "The motion carries. Settled"
}

test "the quorum's fraction comes back with its own minimum" {
  figures = css(".ring-quorum .figures")
  tab = open_tab("/")
  enter(tab, "Minimum attendance", "8")
  tab.click("Quorum: a number")
  expect tab.value("Members needed") == "8"
  enter(tab, "Members needed", "11")
  expect headline(tab) == "There is no quorum. No valid vote"
  expect tab.texts(figures) == ["10 of 12 needs 11"]

  tab.click("Quorum: more than")
  expect tab.value("Quorum: fraction") == "1/2" and tab.value("Minimum attendance") == "8"
  expect headline(tab) == "It could go either way. Not settled"
  expect tab.texts(figures) == ["10 of 12 needs 8"]
}
