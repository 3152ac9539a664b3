import test_tabs { BrowserTab, css, open_tab }
import ./secretary { enter, mark }

with test_tabs

// The labels of the chairs that have a mark on the table.
fn marked(tab: BrowserTab) -> List<Text> {
  var labels = List<Text>()
  for number in 1..=tab.count(css(".place")) {
    place = ".place:nth-of-type({number})"
    if tab.is_visible(css("{place} .guess")) {
      labels.push(tab.name_of(css("{place} button.chair")))
    }
  }

  labels
}

fn score(tab: BrowserTab) -> Text { tab.texts(css(".score > *")).join(", ") }

test "a typed vote is marked as a guess, and is taken back before one that she recorded" {
  tab = open_tab("/")
  enter(tab, "Yes", "5")
  expect marked(tab) == ["Greta: Yes (a guess)"]
  mark(tab, "Imani: Yet to vote", "Yes")
  expect score(tab) == "6–2, 1 yet to vote"

  enter(tab, "Yes", "5")
  expect score(tab) == "5–2, 2 yet to vote" and tab.is_visible("Imani: Yes")
  expect marked(tab) == ["Greta: Yet to vote (a guess)"]
}

test "correcting a count doesn't cost a member the vote that was recorded at her chair" {
  tab = open_tab("/")
  tab.click("Yes: one more")
  mark(tab, "Imani: Yet to vote", "Yes")
  tab.click("Yes: one fewer")
  expect tab.is_visible("Imani: Yes")
}
