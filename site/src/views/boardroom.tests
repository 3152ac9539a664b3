import test_tabs { BrowserTab, css, open_tab }
import ../secretary { headline, pick, ring, shown_counts }

with test_tabs

// The first board has 4 yes, 2 no, 3 waiting, 1 recused, 2 absent and 1 vacant, in that order.
test "the rings show who is in each denominator, and follow the bylaws" {
  tab = open_tab("/")
  expect ring(tab, "quorum") == "##########oo." and ring(tab, "majority") == "####ooooo...."
  expect tab.texts(css(".figures")) == ["10 of 12 needs 7", "4 of 9 needs 5"]
  expect tab.attribute(css("g.ring-majority"), "aria-label")
    == "In the majority’s denominator: Amara, Bao, Carmen, Dmitri, Esi, Farid, Greta, Hiro, Imani"

  tab.type("Quorum: share of", "of the seats, filled or vacant")
  tab.type("Quorum: recused members", "The recused are left out altogether")
  tab.type("Majority: share of", "of the members in office")
  expect ring(tab, "quorum") == "#########.ooo" and ring(tab, "majority") == "####ooooo.oo."
  expect tab.texts(css(".figures")) == ["9 of 12 needs 7", "4 of 11 needs 6"]
}

test "the quorum's ring is the outer one, and the key has a sample of each role" {
  tab = open_tab("/")
  expect tab.bounding_box(css("g.ring-quorum")).width
    > tab.bounding_box(css("g.ring-majority")).width
  expect tab.texts(css(".gauge h3")) == ["Quorum outer ring", "Yes votes inner ring"]
  expect tab.texts(css(".legend li")) == ["Counts toward it", "Only in the denominator", "Left out"]
  for index, role in ["counted", "denominator_only", "left_out"] {
    expect tab.count(css(".legend li:nth-child({index + 1}) .{role}")) == 1
  }
}

test "the gauges draw their figures, and show the working" {
  tab = open_tab("/")
  expect tab.count(css(".ring-quorum i")) == 12 and tab.count(css(".ring-quorum .filled")) == 10
  expect tab.count(css(".ring-majority i")) == 9 and tab.count(css(".ring-majority .filled")) == 4
  expect tab.count(css(".ring-quorum .goal:nth-child(7), .ring-majority .goal:nth-child(5)")) == 2
  expect tab.texts(css(".working")) == [
    "Out of the members in office. 1/2 of 12 is 6, and more than that takes 7.",
    "Out of the votes cast or still to come. 1/2 of 9 is 4½, and more than that takes 5.",
  ]
}

test "a vote is recorded at its own chair, and the counts follow" {
  tab = open_tab("/")
  pick(tab, "Hiro: Yet to vote", "Abstained")
  expect ring(tab, "majority") == "####ooo.o...."
  expect shown_counts(tab) == "13 1 10 1 0 4 2 1"

  tab.click("Imani: Yet to vote")
  tab.press("y")
  expect tab.is_visible("Imani: Yes") and tab.is_visible("Greta: Yet to vote")
  expect tab.texts(css(".score > *")) == ["5–2", "1 yet to vote"]
  expect headline(tab) == "The motion carries. Settled"
}

test "each key in a chair's menu records what README.md says it does" {
  (key, status) = each(("y", "Yes"), ("n", "No"), ("a", "Abstained"), ("r", "Recused"))
  tab = open_tab("/")
  tab.click("Greta: Yet to vote")
  expect tab.count(css("[aria-checked=true]")) == 1
  expect tab.has_text(css("[aria-checked=true]"), "Yet to vote")
  tab.press(key)
  expect tab.is_visible("Greta: {status}")
}

test "each chair is colored by its status, and is nearest to its own segment" {
  tab = open_tab("/")
  expect tab.attribute(css("button.status-recused"), "aria-label") == "Jonas: Recused"
  expect tab.count(css("button.status-yes")) == 4 and tab.count(css("button.status-no")) == 2

  segments = List.filled_by(13, i => center(tab, "g.ring-quorum path:nth-child({i + 1})"))
  for index, own in segments {
    (x, y) = center(tab, ".place:nth-of-type({index + 1}) button")
    expect segments.min_by(it => (it.0 - x).hypot(it.1 - y)) == own
  }
}

fn center(tab: BrowserTab, selector: Str) -> (F64, F64) {
  box = tab.bounding_box(css(selector))
  (box.x + box.width / 2.0, box.y + box.height / 2.0)
}
