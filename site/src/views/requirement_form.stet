import ../rules/threshold { Comparison, Minimum, Requirement, Threshold }
import ../words/fraction { Problem }
import ./stepper { Stepper }

const common_fractions: List<Text> = ["1/3", "1/2", "2/3", "3/4"]

// Edits a share and a minimum. `children` says what it's a share of.
pub view RequirementForm(
  subject: Str,
  requirement: Requirement,
  children: view(),
  on.set: Requirement,
) {
  // Trying a fixed number and coming back shouldn't lose the fraction.
  var set_aside = "1/2"
  live written = requirement.share.map(fraction.write) else @set_aside

  fn compare_by(comparison: Comparison) {
    // Nothing is more than all, so that falls back on the usual majority.
    share = fraction.parse(comparison, @written) catch _ { threshold.more_than_half }
    on.set(Requirement { ..requirement, share })
  }

  fn use_fixed_number() {
    @set_aside = @written
    on.set(Requirement { ..requirement, share: none })
  }

  <div class="segmented" role="group" aria-label="{subject}: kind of threshold">
    for comparison in Comparison.all {
      <button
        aria-label="{subject}: {comparison.label}"
        aria-pressed={requirement.share?.comparison == comparison}
        on.click={compare_by(comparison)}
      >
        {comparison.label}
      </button>
    }
    <button
      aria-label="{subject}: a number"
      aria-pressed={requirement.share is none}
      on.click={use_fixed_number()}
    >
      "a number"
    </button>
  </div>
  if requirement.share is some(share) {
    <FractionField
      subject={subject}
      share={share}
      on.set={on.set(Requirement { ..requirement, share: value })}
    />
    children()
  }
  <Stepper
    label="{subject}: never fewer than"
    caption="Never fewer than"
    count={requirement.minimum}
    least={1}
    on.set={
      if Minimum.of(value) is some(minimum) { on.set(Requirement { ..requirement, minimum }) }
    }
  />
}

view FractionField(subject: Str, share: Threshold, on.set: Threshold) {
  // A complaint is shown only while the share that it was about stands.
  var refused: (Threshold, Problem)? = none

  fn set(text: Str) {
    @refused = none
    typed = fraction.parse(share.comparison, text) catch problem {
      @refused = (share, problem)
      return
    }

    on.set(typed)
  }

  <div class="fractions">
    <input aria-label="{subject}: fraction" value={fraction.write(share)} on.change={set(value)}/>
    for common in common_fractions {
      <button
        class="ghost"
        aria-label="{subject}: {common}"
        aria-pressed={fraction.write(share) == common}
        on.click={set(common)}
      >
        {common}
      </button>
    }
  </div>
  if @refused is some((kept, problem)) and kept == share {
    <p class="hint problem" role="alert">"{problem.message} It’s still {fraction.write(share)}."</p>
  }
}
