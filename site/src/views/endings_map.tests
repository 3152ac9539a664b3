import test_tabs { css, open_tab }
import ../rules/counts { Counts }
import ../secretary { enter_counts }

with test_tabs

test "each split of the remaining votes has a tile, with its final score and its outcome" {
  tab = open_tab("/")
  tab.click("Abstainers count toward it")
  enter_counts(tab, Counts { seats: 9, present: 6, yes: 2, no: 2 })
  expect tab.texts(css(".tile")) == ["∅ 2–2", "✕ 2–3", "✕ 2–4", "✓ 3–2", "✕ 3–3", "✓ 4–2"]
  expect tab.has_text(
    css(".what-if"),
    "Each tile is something that the 2 members yet to vote could do.",
  )
  expect tab.texts(css(".totals li"))
    == ["✓ Carries in 2 of 6", "✕ Fails in 3 of 6", "∅ No quorum in 1 of 6"]
}

test "yes votes run to the right, and no votes run up" {
  tab = open_tab("/")
  origin = tab.bounding_box(css("[aria-label='0 yes, 0 no, 3 abstaining: Carries']"))
  all_yes = tab.bounding_box(css("[aria-label='3 yes, 0 no, 0 abstaining: Carries']"))
  all_no = tab.bounding_box(css("[aria-label='0 yes, 3 no, 0 abstaining: Fails']"))
  expect all_yes.x > origin.x and all_yes.y == origin.y
  expect all_no.y < origin.y and all_no.x == origin.x

  // Each number has a tick on the left and then one below, so these two are the threes.
  expect tab.bounding_box(css(".tick:nth-child(7)", text: "3")).y == all_no.y
  expect tab.bounding_box(css(".tick:nth-child(8)", text: "3")).x == all_yes.x
}

test "a finished vote has one tile, and the largest board has all of its own" {
  tab = open_tab("/")
  enter_counts(tab, Counts { seats: 3, present: 3, yes: 2, no: 1 })
  expect tab.texts(css(".tile")) == ["✓ 2–1"]
  expect tab.is_visible("Nobody is left to vote, so there’s only one way it could end.")

  // Of the 61 × 62 / 2 splits, 31 are ties, and half of the rest have more yeses.
  enter_counts(tab, Counts { seats: 60, present: 60 })
  expect tab.texts(css(".totals li")) == ["✓ Carries in 930 of 1891", "✕ Fails in 961 of 1891"]
}
