import ../rules/years { Years }

// Draws each run as a bar on a track that's `span` wide, with any `lit` runs picked out.
pub view Bar(span: Years, runs: [Years], lit: [Years] = []) {
  <span class="track" aria-hidden="true" style.background-size="{100.0 / F64(span.count())}%">
    for run in runs key run.first { <Stretch span={span} years={run} class="stay"/> }
    for run in lit key run.first { <Stretch span={span} years={run} class="shared"/> }
  </span>
}

view Stretch(span: Years, years: Years, ...span) {
  year_width = 100.0 / F64(span.count())
  <span
    style.left="{(F64(years.first - span.first) * year_width).round_to(2)}%"
    style.width="{(F64(years.count()) * year_width).round_to(2)}%"
    ...
  ></span>
}

// The years above a column of bars. A long span has room to name only every fifth, and a phone has
// room for half as many.
pub view Axis(span: Years) {
  gap = if span.count() <= 9 { 1 } else { 5 }

  <span class="axis" aria-hidden="true">
    for year in Int(span.first)..=Int(span.last) {
      <span class.minor={year % (gap * 2) != 0}>
        if year % gap == 0 { "{year}" }
      </span>
    }
  </span>
}
