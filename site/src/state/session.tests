import ../examples
import ../rules/threshold { Threshold }

fn quorum_of(thirds: Int) -> Proportion {
  Proportion { share: Threshold { comparison: :at_least, numerator: thirds, denominator: 3 } }
}

// Sets a quorum of so many thirds, and then puts a fixed number in its place.
fn set_aside_quorum(edit session: Session, thirds: Int) {
  session.set_quorum(QuorumRule { requirement: Requirement { share: quorum_of(thirds).share } })
  session.set_quorum(QuorumRule { requirement: Requirement { share: none, minimum: 4 } })
}

test "reopening each motion in turn brings back the session that recorded it" {
  var session = Session { meeting: examples.close_vote }, earlier = List<Session>()
  for thirds in 1..=3 {
    set_aside_quorum(edit session, thirds)
    expect session.set_aside.quorum == quorum_of(thirds)
    earlier.push(session)
    session.record()
  }

  for stood in reverse earlier {
    session.reopen()
    expect session == stood
  }
}

test "a motion that this tab didn't record is reopened with nothing set aside" {
  var session = Session { meeting: examples.close_vote }
  set_aside_quorum(edit session, 1)
  session.record()
  session.clear_minutes()
  expect session.set_aside.quorum == quorum_of(1)

  minutes.record(edit session.meeting)
  session.reopen()
  expect session.set_aside == SetAside {}
}
