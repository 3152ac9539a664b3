import icons { Icon }
import widgets/toasts
import ../rules/threshold { Count, max_seats }

// A number to type, or to step up and down.
pub view Stepper(label: Str, count: Count, least: Count = 0, on.set: Count) {
  fn set(number: Int) {
    if Count.of(number) is some(valid) and valid >= least { return on.set(valid) }
    toasts.show("“{label}” takes a whole number from {least} to {max_seats}.", kind: :error)
  }

  <div class="stepper">
    <span class="name">{label}</span>
    <div class="control">
      <button
        class="plain"
        aria-label="{label}: one fewer"
        disabled={count <= least}
        on.click={set(count - 1)}
      >
        <Icon name={icons.minus}/>
      </button>
      // As an Int, a number that's out of range reaches `set`, which can say why it's refused.
      <input inputmode="numeric" aria-label={label} value={Int(count)} on.change={set(value)}/>
      <button
        class="plain"
        aria-label="{label}: one more"
        disabled={count == max_seats}
        on.click={set(count + 1)}
      >
        <Icon name={icons.plus}/>
      </button>
    </div>
  </div>
}
