// The page as a whole. Each view has its own tests beside it.
import test_tabs { css, open_tab }
import ./secretary { enter, shown_counts }

with test_tabs

test "the last verdict's drawings are dimmed and out of reach until the numbers add up" {
  tab = open_tab("/")
  stale = css(".stale[inert] .boardroom, .stale[inert] .what-if")
  expect tab.count(stale) == 0
  enter(tab, "Yes", "8")
  expect tab.count(stale) == 2
  tab.click("New")
  tab.click("Open it")
  expect tab.count(stale) == 0 and shown_counts(tab) == "7 0 7 0 0 0 0 0"
}

test "the page fits a phone, where the answer stays in sight of the forms" {
  tab = open_tab("/")
  tab.resize(340, 700)
  tab.click("Majority: 3/4")
  expect tab.texts(css(".ticker")) == ["It could go either way. 4–2"]
  expect 600.0 < tab.bounding_box(css(".ticker")).y < 680.0
  expect not tab.overflows_horizontally(css("html"))

  enter(tab, "Vacancies", "14")
  expect tab.texts(css(".ticker")) == ["There are more vacancies (14) than seats (13)."]
}

test "clicking and typing at random never breaks the page" {
  set_time_limit(120s)
  open_tab("/").run_random_steps(200)
}
