// A run of calendar years. Both ends count, so 2019–2021 is three years.
pub data Years { first: u16, last: u16 } where first <= last

pub fn Years.has(self, year: Int) -> Bool { @first <= year <= @last }

pub fn Years.count(self) -> Int { Int(@last) - @first + 1 }

// Returns the years that are in both runs, or none if there aren't any.
pub fn Years.overlap(self, other: Years) -> Years? {
  claim every year: Int {
    (result is some(shared) and shared.has(year)) == (@has(year) and other.has(year))
  }

  (first, last) = (max(@first, other.first), min(@last, other.last))
  if first <= last { Years { first, last } } else { none }
}

pub fn Years.label(self) -> Text {
  if @first == @last { "{@first}" } else { "{@first}–{@last}" }
}

// The shortest run that has all of these in it.
pub fn span_of(runs: [Years]) -> Years? {
  Years { first: try runs.map(run => run.first).min(), last: try runs.map(run => run.last).max() }
}
