// Generated boards for tests. They're kept small, since that's where votes are close.
import ./board { Guess, Seat }
import ./bylaws { Bylaws, MajorityBase, MajorityRule, QuorumBase, QuorumRule, RecusalRule }
import ./tally { Status, Tally }
import ./threshold { Comparison, Requirement, Threshold }

pub type Few = Int where 0 <= it <= 5

pub data SampleTally { numbers: [Few; 8] }

pub fn SampleTally.tally(self) -> Tally {
  [yes, no, abstain, waiting, recused, recused_away, absent, vacant] = @numbers
  Tally { yes, no, abstain, waiting, recused, recused_away, absent, vacant }
}

pub data SampleChair { status: Status, is_named: Bool, guess: Guess? }

// `name` is used only if the chair is a named one, and `blank` otherwise.
pub fn SampleChair.seat(self, name: Str, blank: Str = "") -> Seat {
  Seat { name: if @is_named { name } else { blank }, status: @status, guess: @guess }
}

// Sixths cover a third, a half and two thirds. No sixths stands for a fixed number.
pub data SampleRequirement { comparison: Comparison, sixths: Few, extra: Few }

fn SampleRequirement.requirement(self) -> Requirement {
  if @sixths == 0 { return Requirement { share: none, minimum: 1 + @extra } }
  share = Threshold { comparison: @comparison, numerator: @sixths, denominator: 6 }
  Requirement { share, minimum: 1 + @extra }
}

pub data SampleBylaws {
  quorum: SampleRequirement,
  quorum_base: QuorumBase,
  recused: RecusalRule,
  counts_abstainers: Bool,
  majority: SampleRequirement,
  majority_base: MajorityBase,
  keeps_recused: Bool,
}

pub fn SampleBylaws.bylaws(self) -> Bylaws {
  Bylaws {
    quorum: QuorumRule {
      requirement: @quorum.requirement(),
      base: @quorum_base,
      recused: @recused,
      counts_abstainers: @counts_abstainers,
    },
    majority: MajorityRule {
      requirement: @majority.requirement(),
      base: @majority_base,
      keeps_recused: @keeps_recused,
    },
  }
}
