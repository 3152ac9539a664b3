import icons { Icon }
import unicode
import ../rules/threshold { Count, max_seats }
import ./entry { Entry }
import ./press { report_refusal }

// Keyboards for other scripts have digits of their own, such as ５ and ٥.
fn read_number(text: Str) -> Int? {
  var plain = ""
  for char in unicode.trim(text).chars {
    if unicode.digit_value(char) is some(digit) {
      plain.add("{digit}")
    } else {
      plain.push_char(char)
    }
  }

  plain.to_int()
}

// A number to type, or to step up and down.
pub view Stepper(label: Str, count: Count, least: Count = 0, on.set: Count) {
  fn set(number: Int?) {
    if number is some(whole) and least <= whole <= max_seats { return on.set(whole) }
    report_refusal("“{label}” takes a whole number from {least} to {max_seats}.")
  }

  <div class="stepper">
    <span class="name">{label}</span>
    <div class="control">
      <button
        class="plain"
        aria-label="{label}: one fewer"
        disabled={count <= least}
        on.click={set(count - 1)}
      >
        <Icon name={icons.minus}/>
      </button>
      <Entry
        inputmode="numeric"
        label={label}
        in_force="{count}"
        on.enter={set(read_number(value))}
      />
      <button
        class="plain"
        aria-label="{label}: one more"
        disabled={count == max_seats}
        on.click={set(count + 1)}
      >
        <Icon name={icons.plus}/>
      </button>
    </div>
  </div>
}
