// README.md's example, which has to run as it's shown.
import test_tabs { BrowserTab, open_tab }
import ./secretary { copy_minutes, headline, pick, reasons, record, shown_counts }

with test_tabs

const readme: [u8] = embed "../../README.md"

// Whether README.md has just these lines as a block under one of its steps.
fn is_quoted(lines: [Text]) -> Bool {
  readme.contains("\n\n{lines.map(line => "       {line}\n").join("")}\n")
}

fn answer(tab: BrowserTab) -> List<Text> { [headline(tab)] + reasons(tab) }

test "the example gives just the answers and the minutes that README.md quotes" {
  tab = open_tab("/")
  tab.click("New")
  expect shown_counts(tab) == "7 0 7 0 0 0 0 0"
  tab.type("Motion", "Hire an auditor")
  tab.click("Names")
  for index, name in ["Ada", "Bo", "Cy", "Di", "Ed", "Flo", "Gus"] {
    tab.type("Seat {index + 1}", name)
  }

  tab.click("Done")
  pick(tab, "Gus: Yet to vote", "Absent")
  pick(tab, "Flo: Yet to vote", "No")
  pick(tab, "Ada: Yet to vote", "Yes")
  expect headline(tab) == "It could go either way. Not settled" and is_quoted(answer(tab))

  tab.click("The rest vote yes")
  expect headline(tab) == "The motion carries. Settled" and is_quoted(answer(tab))
  record(tab)
  expect is_quoted(copy_minutes(tab).lines().map(line => "{line}"))
}
