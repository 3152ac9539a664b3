import icons { Icon }
import ../rules/threshold { Count, max_seats }

// A number to type, or to step up and down. A `caption` is shown in place of a long label.
pub view Stepper(label: Str, caption: Str? = none, count: Count, least: Count = 0, on.set: Count) {
  fn set(number: Int) {
    if Count.of(number) is some(valid) and valid >= least { on.set(valid) }
  }

  <div class="stepper">
    <span class="name">{caption else label}</span>
    <div class="control">
      <button
        class="plain"
        aria-label="{label}: one fewer"
        disabled={count <= least}
        on.click={set(count - 1)}
      >
        <Icon name={icons.minus}/>
      </button>
      <input inputmode="numeric" aria-label={label} value={count} on.change={set(value)}/>
      <button
        class="plain"
        aria-label="{label}: one more"
        disabled={count == max_seats}
        on.click={set(count + 1)}
      >
        <Icon name={icons.plus}/>
      </button>
    </div>
  </div>
}
