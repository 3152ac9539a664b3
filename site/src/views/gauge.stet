import ../rules/bylaws { Measure }

// One ring of the table, laid out straight, with a mark at the number that's needed.
pub view Gauge(name: Literal, title: Str, ring: Str, measure: Measure, working: Str) {
  <div class="gauge ring-{name}">
    <h3>"{title} " <small>{ring}</small></h3>
    <p class="figures">
      <span><strong>"{measure.count}"</strong>" of {measure.denominator} "</span>
      <span>"needs " <strong>"{measure.needed}"</strong></span>
    </p>
    <div class="pips" aria-hidden="true">
      for number in 1..=measure.denominator {
        <i class.filled={number <= measure.count} class.goal={number == measure.needed}></i>
      }
    </div>
    <p class="working">{working}</p>
  </div>
}
