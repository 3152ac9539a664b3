import test_tabs { BrowserTab, css, open_tab }
import ../rules/counts { Counts }
import ../secretary { enter_counts }

with test_tabs

fn paragraph(tab: BrowserTab) -> Text { tab.texts(css(".minutes")).join("") }

test "a finished vote is written up, and can be copied" {
  tab = open_tab("/")
  tab.type("Motion", " Hire an auditor ")
  enter_counts(tab, Counts {
    seats: 16,
    vacancies: 1,
    present: 12,
    recused: 1,
    recused_away: 2,
    yes: 6,
    no: 3,
    abstain: 2,
  })

  expect paragraph(tab)
    == "Motion: “Hire an auditor”. Present: 12 of the 15 members in office. "
      + "Recused: 3, with 1 in the room. A quorum required 8, and 12 counted toward it. "
      + "The vote was 6 for, 3 against and 2 abstaining, with 5 required to carry. The motion carried."

  tab.click("Copy the text")
  expect tab.copied() == paragraph(tab)
}

test "the minutes tell an unfinished vote, a defeat and a want of quorum apart" {
  tab = open_tab("/")
  tab.click("Yes: one more")
  expect paragraph(tab)
    .ends_with("not finished: 5 for, 2 against and 0 abstaining, with 2 yet to vote.")
  enter_counts(tab, Counts { seats: 4, present: 4, yes: 2, no: 2 })
  expect paragraph(tab).ends_with("with 3 required to carry. The motion failed.")
  enter_counts(tab, Counts { seats: 4, present: 2, yes: 2 })
  expect paragraph(tab).ends_with("For want of a quorum, the motion was not decided.")
}
