import ../rules/threshold { Comparison, Count, Minimum, Proportion, Requirement }
import ../words/fraction { Problem }
import ./entry { Entry }
import ./press { report_refusal }
import ./stepper { Stepper }

const common_fractions: List<Text> = ["1/3", "1/2", "2/3", "3/4"]

pub table Subject | title: Str | minimum_label: Str   | fixed_label: Str {
  quorum          | "Quorum"   | "Minimum attendance" | "Members needed"
  majority        | "Majority" | "Minimum yes votes"  | "Yes votes needed"
}

// Edits a share of `whole` and its minimum, or a fixed number. `children` says what it's a share
// of, and `set_aside` is the share to go back to from a fixed number.
pub view RequirementForm(
  subject: Subject,
  requirement: Requirement,
  set_aside: Proportion,
  whole: Count,
  children: view(),
  on.set: Requirement,
) {
  // The fraction in force, or else the one that would come back.
  live proportion = requirement.proportion() else set_aside

  // A complaint is shown for as long as the fraction that was kept in its place stands.
  var refused: (Text, Problem)? = none

  fn ask_for(comparison: Comparison, text: Str) {
    share = fraction.parse(comparison, text) catch problem {
      reason = "“{subject.title}: fraction” was refused. {problem.message}"
      report_refusal(reason, is_shown_in_form: true)
      @refused = (fraction.write(@proportion.share), problem)
      @proportion.share
    }

    on.set(Requirement { share, minimum: @proportion.minimum })
  }

  fn use_fraction(text: Str) {
    @refused = none
    ask_for(@proportion.share.comparison, text)
  }

  fn use_fixed_number() {
    @refused = none
    on.set(requirement.as_number(whole))
  }

  <div class="segmented" role="group" aria-label="{subject.title}: kind of threshold">
    for comparison in Comparison.all {
      <button
        aria-label="{subject.title}: {comparison.label}"
        aria-pressed={requirement.share?.comparison == comparison}
        on.click={ask_for(comparison, fraction.write(@proportion.share))}
      >
        {comparison.label}
      </button>
    }
    <button
      aria-label="{subject.title}: a number"
      aria-pressed={requirement.share is none}
      on.click={use_fixed_number()}
    >
      "a number"
    </button>
  </div>
  if requirement.share is some(share) {
    written = fraction.write(share)
    <FractionField
      subject={subject.title}
      written={written}
      on.type={@refused = none}
      on.ask={use_fraction(value)}
    />
    if @refused is some((kept, problem)) and kept == written {
      <p class="hint problem" role="alert">
        "{problem.message} The rule in force is {share.comparison.label} {written}."
      </p>
    }
    children()
  }
  <Stepper
    label={if requirement.share is none { subject.fixed_label } else { subject.minimum_label }}
    count={requirement.minimum}
    least={1}
    on.set={
      if Minimum.of(value) is some(minimum) { on.set(Requirement { ..requirement, minimum }) }
    }
  />
}

view FractionField(subject: Str, written: Text, on.type, on.ask: Text) {
  <div class="fractions" on.input={on.type()}>
    <span class="hint">"Fraction"</span>
    <span class="hint shortcuts">"Or pick a common one"</span>
    <Entry label="{subject}: fraction" in_force={written} on.enter={on.ask(value)}/>
    for common in common_fractions {
      <button
        class="ghost"
        aria-label="{subject}: {common}"
        aria-pressed={written == common}
        on.click={on.ask(common)}
      >
        {common}
      </button>
    }
  </div>
}
