// A run of calendar years. Both ends count, so 2019–2021 is three years.
pub data Years { first: u16, last: u16 } where first <= last

pub fn Years.has(self, year: Int) -> Bool { @first <= year <= @last }

pub fn Years.count(self) -> Int { Int(@last) - @first + 1 }

// Returns the years that are in both runs, or none if there aren't any.
pub fn Years.overlap(self, other: Years) -> Years? {
  claim every year: Int {
    (result is some(shared) and shared.has(year)) == (@has(year) and other.has(year))
  }

  (first, last) = (max(@first, other.first), min(@last, other.last))
  if first <= last { Years { first, last } } else { none }
}

pub fn Years.label(self) -> Text {
  if @first == @last { "{@first}" } else { "{@first}–{@last}" }
}

// The shortest run that has all of these in it.
pub fn span_of(runs: [Years]) -> Years? {
  claim (result is none) == runs.is_empty()
  claim if result is some(span) {
    every run in runs { span.first <= run.first and run.last <= span.last }
  }

  Years { first: try runs.map(run => run.first).min(), last: try runs.map(run => run.last).max() }
}

// Joins each year to the one before it, if they're consecutive.
pub fn runs_of(years: [u16]) -> List<Years> {
  claim every year: u16 {
    years.has(year) == any run in result { run.has(year) }
  }

  var runs = List<Years>()
  for year in years {
    if runs.last() is some(run) and Int(run.last) + 1 == year {
      runs[runs.size - 1] = Years { first: run.first, last: year }
    } else {
      runs.push(Years { first: year, last: year })
    }
  }

  runs
}

// Puts each run into words, and lists them, as in "2018, 2020–2022 and 2024".
pub fn in_words(years: [u16], describe: fn(Years) -> Text) -> Text {
  var words = runs_of(years).map(run => describe(run))
  last = words.pop() else return ""
  if words.is_empty() { last } else { "{words.join(", ")} and {last}" }
}

pub fn describe_years(years: [u16]) -> Text { in_words(years, run => run.label()) }
