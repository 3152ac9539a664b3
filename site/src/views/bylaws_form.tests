import test_tabs { BrowserTab, css, open_tab, role }
import ../examples
import ../rules/board { Board, Seat }
import ../rules/bylaws { Bylaws }
import ../rules/counts { Counts }
import ../rules/meeting { Meeting }
import ../rules/threshold { Comparison, Requirement, Threshold }
import ../secretary {
  enter, enter_counts, headline, open_meeting, open_saved, reasons, saved_meeting,
}

with test_tabs

test "a tie turns on more than half or at least half" {
  tab = open_tab("/")
  enter_counts(tab, Counts { seats: 8, present: 8, yes: 4, no: 4 })
  expect headline(tab) == "The motion fails. Settled"
  tab.click("Majority: at least")
  expect headline(tab) == "The motion carries. Settled"
}

test "each setting of the quorum takes effect" {
  tab = open_tab("/")
  enter_counts(tab, Counts { seats: 16, vacancies: 2, present: 5, recused: 2, abstain: 1 })
  expect reasons(tab)[0] == "A quorum takes 8 members, and the count is 5."
  tab.click("Quorum: at least")
  expect reasons(tab)[0] == "A quorum takes 7 members, and the count is 5."
  tab.click("Quorum: 2/3")
  expect reasons(tab)[0] == "A quorum takes 10 members, and the count is 5."
  tab.type("Quorum: share of", "of the seats, filled or vacant")
  expect reasons(tab)[0] == "A quorum takes 11 members, and the count is 5."
  tab.type("Quorum: recused members", "The recused count as absent")
  expect reasons(tab)[0] == "A quorum takes 11 members, and the count is 3."
  tab.type("Quorum: recused members", "The recused are left out altogether")
  expect reasons(tab)[0] == "A quorum takes 10 members, and the count is 3."
  tab.click("Abstainers count toward it")
  expect reasons(tab)[0] == "A quorum takes 10 members, and the count is 2."
  expect reasons(tab)[2] == "Call in 8 members who would count toward it."
  enter(tab, "Minimum attendance", "13")
  expect reasons(tab)[0] == "A quorum takes 13 members, and the count is 2."
  expect reasons(tab)[2] == "Even if everyone absent came in, it would fall short."
}

test "each setting of the majority takes effect" {
  tab = open_tab("/")
  enter_counts(tab, Counts { seats: 16, vacancies: 2, present: 12, recused: 2, yes: 8, abstain: 2 })
  expect reasons(tab)[0] == "It has 8 yes votes, and needs 5."
  tab.type("Majority: share of", "of the members present")
  expect reasons(tab)[0] == "It has 8 yes votes, and needs 6."
  tab.click("That includes the recused")
  expect reasons(tab)[0] == "It has 8 yes votes, and needs 7."
  enter(tab, "Majority: fraction", "75%")
  expect reasons(tab)[0] == "It has 8 yes votes, and needs 10."
  tab.click("Majority: a number")
  enter(tab, "Yes votes needed", "3")
  expect reasons(tab)[0] == "It has 8 yes votes, and needs 3."

  tab.click("Majority: a number")
  tab.click("Majority: at least")
  expect reasons(tab)[0] == "It has 8 yes votes, and needs 9."
}

test "a typed share is kept exactly, whichever comparison is pressed" {
  tab = open_tab("/")
  enter(tab, "Majority: fraction", "2/3")
  expect reasons(tab)[0] == "It has 4 yes votes, and needs 7 if the rest all vote."
  tab.click("Majority: at least")
  expect reasons(tab)[0] == "It has 4 yes votes, and needs 6 if the rest all vote."
  enter(tab, "Majority: fraction", "66.7%")
  expect reasons(tab)[0] == "It has 4 yes votes, and needs 7 if the rest all vote."
  enter(tab, "Majority: fraction", "66.6%")
  expect reasons(tab)[0] == "It has 4 yes votes, and needs 6 if the rest all vote."
  tab.click("Majority: more than")
  expect tab.value("Majority: fraction") == "666/1000"
  tab.click("Majority: at least")
  enter(tab, "Majority: fraction", "100%")
  expect reasons(tab)[0] == "It has 4 yes votes, and needs 9 if the rest all vote."
}

test "asking for more than all doesn't turn unanimity into a simple majority" {
  tab = open_tab("/")
  enter_counts(tab, Counts { seats: 7, present: 7, yes: 4, no: 3 })
  tab.click("Majority: at least")
  enter(tab, "Majority: fraction", "100%")
  tab.click("Majority: more than")
  expect headline(tab) == "The motion fails. Settled"
  expect tab.texts(role(:alert))
    == ["No vote could reach more than all. The rule in force is at least 100/100."]
}

test "a refused share is still explained once a comparison has been pressed" {
  tab = open_tab("/")
  tab.type("Majority: fraction", "66.67%")
  tab.click("Majority: at least")
  expect tab.texts(role(:alert)) == [
    "Write a fraction such as 2/3, or a percentage such as 60%. The rule in force is at least 1/2.",
  ]
}

test "a fraction that makes no sense is explained, and the old one stands" {
  tab = open_tab("/")
  enter(tab, "Majority: fraction", "1/1")
  expect tab.is_visible("No vote could reach more than all. The rule in force is more than 1/2.")
  expect tab.value("Majority: fraction") == "1/2"
  tab.click("Majority: 2/3")
  expect tab.count(role(:alert)) == 0

  // Typing the fraction that stands is no change to the browser, but it ends the complaint.
  enter(tab, "Majority: fraction", "3/2")
  expect tab.count(role(:alert)) == 1
  enter(tab, "Majority: fraction", "2/3")
  expect tab.count(role(:alert)) == 0
}

test "where abstainers don't count, a result isn't settled while they could void it" {
  tab = open_tab("/")
  tab.click("Abstainers count toward it")
  enter_counts(tab, Counts { seats: 9, present: 6, yes: 4 })
  expect headline(tab) == "It hangs on the quorum. Not settled"
  expect reasons(tab)[1..] == [
    "1 more yes vote would make it certain. Voting no can’t stop it. 2 more abstentions would break the quorum.",
    "One departure wouldn’t void it alone, but could if others then abstain.",
  ]

  enter_counts(tab, Counts { seats: 9, present: 6, no: 4 })
  expect headline(tab) == "It can no longer carry. Not settled"
  expect reasons(tab)[1]
    == "It fails if the quorum holds. 2 more abstentions would break the quorum."
}

// Every setting differs from its default, so a control that resets another one is noticed.
const unusual = Bylaws {
  quorum: QuorumRule {
    requirement: Requirement {
      share: Threshold { comparison: :at_least, numerator: 2, denominator: 5 },
      minimum: 3,
    },
    base: :seats,
    recused: :left_out,
    counts_abstainers: false,
  },
  majority: MajorityRule {
    requirement: Requirement {
      share: Threshold { comparison: :at_least, numerator: 3, denominator: 5 },
      minimum: 4,
    },
    base: :in_office,
    keeps_recused: true,
  },
}

fn open_unusual() -> BrowserTab {
  open_saved(Meeting { ..examples.close_vote, bylaws: unusual })
}

test "the form shows the bylaws that are in force" {
  tab = open_unusual()
  expect tab.texts(css(".bylaws [aria-pressed=true]")) == ["at least", "at least"]
  expect tab.texts(css(".bylaws option:checked")) == [
    "of the seats, filled or vacant",
    "The recused are left out altogether",
    "of the members in office",
  ]
  expect tab.value("Quorum: fraction") == "2/5" and tab.value("Majority: fraction") == "3/5"
  expect tab.value("Minimum attendance") == "3" and tab.value("Minimum yes votes") == "4"
  expect not tab.is_checked("Abstainers count toward it")
    and tab.is_checked("That includes the recused")
}

test "each field of a threshold has a caption that says what it sets" {
  captions = css(".bylaws .fractions .hint, .bylaws .stepper .name")
  tab = open_tab("/")
  expect tab.texts(captions) == [
    "Fraction", "Or pick a common one", "Minimum attendance",
    "Fraction", "Or pick a common one", "Minimum yes votes",
  ]

  tab.click("Quorum: a number")
  tab.click("Majority: a number")
  expect tab.texts(captions) == ["Members needed", "Yes votes needed"]
}

test "each choice and checkbox changes its own setting, and no other" {
  tab = open_unusual()
  var expected = unusual
  match each(0..5) {
    0 => {
      tab.type("Quorum: share of", "of the members in office")
      expected.quorum.base = :in_office
    }
    1 => {
      tab.type("Quorum: recused members", "The recused count as absent")
      expected.quorum.recused = :not_counted
    }
    2 => {
      tab.click("Abstainers count toward it")
      expected.quorum.counts_abstainers = true
    }
    3 => {
      tab.type("Majority: share of", "of the seats, filled or vacant")
      expected.majority.base = :seats
    }
    else => {
      tab.click("That includes the recused")
      expected.majority.keeps_recused = false
    }
  }

  expect saved_meeting(tab).bylaws == expected
}

test "each control of a threshold changes its own part, and no other" {
  // More than 2/5 of 12 seats is 5, and more than 3/5 of 12 members is 8.
  (subject, minimum, needed) =
    each(("Quorum", "Minimum attendance", 5), ("Majority", "Minimum yes votes", 8))
  tab = open_unusual()
  var expected = unusual
  for control in ["more than", "a number", "at least", "2/3", "one fewer"] {
    first = if subject == "Quorum" {
      unusual.quorum.requirement
    } else {
      unusual.majority.requirement
    }

    share = first.share else panic("both have a share")
    two_thirds = Threshold { comparison: :at_least, numerator: 2, denominator: 3 }
    changed = match control {
      "more than" => Requirement { ..first, share: Threshold { ..share, comparison: :more_than } }
      "a number" => Requirement { share: none, minimum: needed }
      "at least" => first
      "2/3" => Requirement { ..first, share: two_thirds }
      else => Requirement { share: two_thirds, minimum: first.minimum - 1 }
    }

    tab.click("{if control == "one fewer" { minimum } else { subject }}: {control}")
    if subject == "Quorum" {
      expected.quorum.requirement = changed
    } else {
      expected.majority.requirement = changed
    }

    expect saved_meeting(tab).bylaws == expected
  }
}

// What she might type. A `fraction` is how the form writes it, or "" if it isn't a share.
table Typed     | text: Str | fraction: Str | is_all: Bool {
  two_fifths    | "2/5"     | "2/5"         | false
  sixty_percent | "60%"     | "60/100"      | false
  everyone      | "100%"    | "100/100"     | true
  all_three     | "3/3"     | "3/3"         | true
  too_precise   | "66.67%"  | ""            | false
  too_large     | "3/2"     | ""            | false
}

type Request = compare(Comparison) | write(Typed) | fix_number
type Requests = List<Request> where it.size <= 8

test "the threshold in force is the one that she asked for, or the form says otherwise" (
  is_quorum: Bool,
  first: Typed,
  requests: Requests,
) {
  subject = if is_quorum { "Quorum" } else { "Majority" }
  tab = open_meeting(Meeting { board: Board { seats: [Seat { status: :yes }] }, bylaws: unusual })
  var comparison = Comparison.at_least, is_all = false, is_fixed = false, is_refused = false
  var fraction = if is_quorum { "2/5" } else { "3/5" }

  for request in [Request.write(first)] + requests {
    match request {
      :compare(wanted) => {
        tab.click("{subject}: {wanted.label}")
        is_fixed = false
        if wanted == :more_than and is_all { is_refused = true } else { comparison = wanted }
      }
      :write(typed) => {
        if is_fixed { continue }
        enter(tab, "{subject}: fraction", typed.text)
        is_refused = typed.fraction == "" or (typed.is_all and comparison == :more_than)
        if not is_refused { (fraction, is_all) = (typed.fraction, typed.is_all) }
      }
      :fix_number => {
        tab.click("{subject}: a number")
        (is_fixed, is_refused) = (true, false)
      }
    }

    saved = saved_meeting(tab).bylaws
    share = if is_quorum {
      saved.quorum.requirement.share
    } else {
      saved.majority.requirement.share
    }

    expect share.map(it => (it.comparison, "{it.numerator}/{it.denominator}"))
      == if is_fixed { none } else { some((comparison, fraction)) }
    expect tab.count(role(:alert)) == Int(is_refused)
  }
}
