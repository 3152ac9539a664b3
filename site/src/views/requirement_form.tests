import test_tabs { css, open_tab, wait }
import ../clerk
import ../examples
import ../rules/meeting { Meeting }
import ../rules/samples { Few }
import ../rules/threshold { Threshold }
import ../secretary { enter, headline, link_to, open_saved, saved_meeting }

with test_tabs

test "a fixed number of yes votes that was only tried doesn't stay in force" {
  tab = open_tab("/")
  tab.click("New")
  enter(tab, "Yes", "4")
  enter(tab, "No", "3")
  expect headline(tab) == "The motion carries. Settled"

  tab.click("Majority: a number")
  expect tab.value("Yes votes needed") == "4" and headline(tab) == "The motion carries. Settled"
  enter(tab, "Yes votes needed", "5")
  expect headline(tab) == "The motion fails. Settled"

  tab.click("Majority: more than")
  expect tab.value("Majority: fraction") == "1/2" and tab.value("Minimum yes votes") == "1"
  expect headline(tab) == "The motion carries. Settled"
}

test "the quorum's fraction comes back with its own minimum" {
  figures = css(".ring-quorum .figures")
  tab = open_tab("/")
  enter(tab, "Minimum attendance", "8")
  tab.click("Quorum: a number")
  expect tab.value("Members needed") == "8"
  enter(tab, "Members needed", "11")
  expect headline(tab) == "There is no quorum. No valid vote"
  expect tab.texts(figures) == ["10 of 12 needs 11"]

  tab.click("Quorum: more than")
  expect tab.value("Quorum: fraction") == "1/2" and tab.value("Minimum attendance") == "8"
  expect headline(tab) == "It could go either way. Not settled"
  expect tab.texts(figures) == ["10 of 12 needs 8"]
}

test "a minimum that she gave up doesn't come back after another tab has tried a number" {
  subject = each(Subject.all)
  (first, second) = (open_tab("/"), open_tab("/"))
  enter(first, subject.minimum_label, "8")
  first.click("{subject.title}: a number")
  first.click("{subject.title}: more than")
  enter(first, subject.minimum_label, "1")
  wait(1s)
  second.click("{subject.title}: a number")
  wait(1s)
  first.click("{subject.title}: more than")
  expect first.value(subject.minimum_label) == "1"
}

// What she has asked for. The fraction and its minimum wait while there's a fixed number.
data Wish { numerator: Int = 1, denominator: Int = 2, minimum: Int = 1, fixed: Int? = none }

fn Wish.requirement(self) -> Requirement {
  if @fixed is some(number) { return Requirement { share: none, minimum: number } }
  share = Threshold { comparison: :more_than, numerator: @numerator, denominator: @denominator }

  Requirement { share, minimum: @minimum }
}

// The close vote, with one of its two thresholds as she wished.
fn wished_for(subject: Subject, wish: Wish) -> Meeting {
  var meeting = examples.close_vote
  match subject {
    :quorum => meeting.bylaws.quorum.requirement = wish.requirement()
    :majority => meeting.bylaws.majority.requirement = wish.requirement()
  }

  meeting
}

fn needed(subject: Subject, wish: Wish) -> Int {
  bylaws = wished_for(subject, wish).bylaws
  seats = examples.close_vote.board.seats.map(seat => seat.status)
  match subject {
    :quorum => clerk.quorum(bylaws, seats).needed
    :majority => clerk.majority(bylaws, seats).needed
  }
}

type Try = fix_number | go_back | number(Few) | undo | reload | open_link
type Tries = List<Try> where it.size <= 6

test "a fixed number and a fraction's minimum never get each other's value, or another meeting's" (
  subject: Subject,
  minimum: Few,
  tries: Tries,
) {
  var wish = Wish { numerator: 2, denominator: 3, minimum: 1 + 2 * minimum }, earlier = List<Wish>()
  tab = open_saved(wished_for(subject, wish))

  for step in [Try.fix_number] + tries + [Try.go_back] {
    before = copy wish
    match step {
      :fix_number => {
        tab.click("{subject.title}: a number")
        wish.fixed = needed(subject, wish)
      }
      :go_back => {
        tab.click("{subject.title}: more than")
        wish.fixed = none
      }
      :number(few) if wish.fixed is none => {
        enter(tab, subject.minimum_label, "{1 + few}")
        wish.minimum = 1 + few
      }
      :number(few) => {
        enter(tab, subject.fixed_label, "{1 + few}")
        wish.fixed = 1 + few
      }
      :undo => {
        wish = earlier.pop() else continue
        tab.click("Undo")
      }
      :reload => {
        tab.reload()
        earlier.clear()
        if wish.fixed is not none { wish = Wish { fixed: wish.fixed } }
      }
      :open_link => {
        if wish.fixed != 12 { wish = Wish { fixed: 12 } }
        tab.visit(link_to(wished_for(subject, wish)))
        if tab.is_visible("Open it") { tab.click("Open it") }
      }
    }

    if step is not :undo | :reload and wish != before { earlier.push(before) }
    expect saved_meeting(tab) == wished_for(subject, wish)
    label = if wish.fixed is none { subject.minimum_label } else { subject.fixed_label }
    expect tab.value(label) == "{wish.fixed else wish.minimum}"
  }
}
