// Helpers for testing the map, here and in the scripts that build other rosters.
import random
import test_tabs { BrowserTab, css }
import ../college/larkfield { alumni }
import ../rules/network { Field, Member }
import ./rings { Point }

pub const middle = Point { x: 0.0, y: 0.0 }

// A roster in no order, with up to so many in each field. Its classes may all be one year, or be
// spread over every year that the file can hold.
pub fn draw_roster(seed: u64, most_graduates: Int, most_with_jobs: Int) -> List<Member> {
  var rng = random.new(seed), members = List<Member>()
  (earliest, count) = [(2026, 1), (2025, 4), (1990, 40), (1900, 200), (0, 65536)][rng.below(5)]
  kinds: List<(Text?, Int)> = [(none, most_graduates), ("Clerk", most_with_jobs)]
  for field in Field.all {
    for (job, most) in kinds {
      size = if rng.below(3) == 0 { most } else { rng.below(most + 1) }
      for _ in 0..size {
        class_year = u16(earliest + rng.below(count))
        name = "Member {members.size}"
        members.push(Member { name, class_year, field, job, topic: "", stints: [] })
      }
    }
  }

  rng.shuffle(edit members)
  members
}

// Reads "translate(1.5 -2.0)".
pub fn translation_of(tab: BrowserTab, selector: Str) -> Point {
  text = tab.attribute(css(selector), "transform") else panic("it has a place")
  [x, y] = text
      .replace("translate(", "")
      .replace(")", "")
      .words()
      .list()
      .filter_map(word => word.to_float())
    else panic("a place is two numbers")
  Point { x, y }
}

pub fn place_on(tab: BrowserTab, slug: Str) -> Point { translation_of(tab, "#dot-{slug}") }

// The wedges go clockwise from the top.
pub fn field_at(place: Point) -> Field {
  degrees = (place.x.atan2(-place.y).to_degrees() + 360.0) % 360.0
  Field.all[(degrees / 45.0).floor().to_int() else panic("a place is two numbers")]
}

// A dot is 42 across, and the rim is 378 from the middle.
pub fn is_inside_rim(place: Point) -> Bool { place.distance(middle) + 21.0 < 378.0 }

// The picture reaches 415 each way, and a name is up to 28 tall.
pub fn is_in_picture(place: Point) -> Bool { place.x.abs() < 400.0 and place.y.abs() < 400.0 }

pub fn expect_dots_apart(tab: BrowserTab) {
  dots = alumni.members.map(one => place_on(tab, one.slug()))
  for id, dot in dots {
    expect is_inside_rim(dot)
    for other in dots[..id] { expect dot.distance(other) > 42.0 }
  }
}

// Opens each route that's on offer, and checks that the map has its dots, legs and names. Returns
// each one's names and score.
pub fn open_each_route(tab: BrowserTab) -> List<Text> {
  var routes = List<Text>()
  for at, names in tab.texts(css(".names")) {
    tab.click(css(".route:nth-child({at + 1}) .names"))
    dots = tab.texts(css(".chain .name")).map(name => {
      one = alumni.members.first_where(one => one.name == name) else panic("it names a member")
      translation_of(tab, "#dot-{one.slug()}.lit")
    })

    expect dots.all(dot => is_inside_rim(dot))
    expect tab.texts(css(".label")).join(" → ") == names
    for stop in 1..=dots.size {
      expect is_in_picture(translation_of(tab, ".label:nth-of-type({stop})"))
    }

    for leg in 1..dots.size {
      path = tab.attribute(css(".leg:nth-of-type({leg}) path"), "d") else ""
      expect path.starts_with("M {dots[leg - 1].text()} ") and path.ends_with(dots[leg].text())
      expect is_in_picture(translation_of(tab, ".leg:nth-of-type({leg}) g"))
    }

    routes.push("{names} {tab.texts(css(".open .score b"))[0]}")
  }

  routes
}
