// Larkfield College, and everyone in it, is invented. The CSV files are read when the page is
// built, so a mistake in one stops the build.
import csv
import unicode
import ../rules/ledger { Allowance, Ledger, Offer }
import ../rules/network { Field, Member, MemberId, Network }
import ../rules/roster { Roster, Row }
import ../rules/ties { Group, Headcount, Kind, Stint }
import ../rules/years { Years }

data GroupRow is csv.Csv { id: Text, name: Text, kind: Kind, size: Headcount }

data MemberRow is csv.Csv {
  name: Text,
  class_year: u16,
  field: Field,
  job: Text?,
  allowance: Allowance,
  is_opted_out: Bool,
  topic: Text,
  stints: Text,
}

// The columns of members.csv that a saved ledger depends on.
data OfferRow is csv.Csv { name: Text, allowance: Allowance, is_opted_out: Bool }

const groups_csv: Str = embed "groups.csv"
const members_csv: Str = embed "members.csv"

// The first release saved no names, so what it saved means these rows. Never change this file.
const first_members_csv: Str = embed "first_members.csv"

const member_rows = csv.decode<MemberRow>(members_csv, ',')

pub const groups = csv.decode<GroupRow>(groups_csv, ',')
  .map(row => Group { id: row.id, name: unicode.trim(row.name), kind: row.kind, size: row.size })

// This is a constant of its own, or the prover loses track of the Network's claims.
const all_members = read_members(member_rows)

pub const alumni = Network(all_members)

pub const current_roster = read_roster(members_csv)
pub const first_release_roster = read_roster(first_members_csv)

// What a browser that has saved nothing starts with.
pub const fresh_ledger = Ledger(current_roster.map(row => row.offer))

// The planner always has a graduate to open.
type Graduates = List<MemberId> where it.size > 0

pub const graduates = Graduates.of(alumni.ids().filter(id => member(id).is_graduate()))
  else panic("the roster needs a graduate, so members.csv has to have a row with no job")

pub fn member(id: MemberId) -> read Member { alumni.members[id] }

pub fn find_group(id: Str) -> Group? { groups.first_where(group => group.id == id) }

pub fn read_roster(file: Str) -> Roster { roster_of(csv.decode<OfferRow>(file, ',')) }

fn roster_of(rows: [OfferRow]) -> Roster {
  Roster.of(rows.map(row => Row {
    name: unicode.trim(row.name),
    offer: Offer { allowance: row.allowance, is_opted_out: row.is_opted_out },
  })) else panic("two rows of members.csv have one name")
}

// Links know a member by their slug, so one that's shared would lead to somebody else. The
// planner's goal can be a field too.
fn read_members(rows: [MemberRow]) -> List<Member> {
  members = rows.map(row => read_member(row))
  var taken = Set.of(Field.all.map(field => Text(field.name)))
  for one in members {
    slug = one.slug()
    profile: Href = "/people/{slug}"
    if taken.has(slug) or not profile.is_valid() {
      panic("each name in members.csv needs an address of its own, so change {one.name}")
    }

    taken.add(slug)
  }

  members
}

fn read_member(row: MemberRow) -> Member {
  stints = row.stints.split(';')
    .list()
    .map(text => read_stint(text.trim()) else panic("a stint in members.csv can't be read"))
  job = unicode.trim(row.job else "")
  Member {
    name: unicode.trim(row.name),
    class_year: row.class_year,
    field: row.field,
    job: if job.is_empty() { none } else { Text(job) },
    topic: row.topic,
    stints,
  }
}

// Reads "crew 2019-2023", or "econ 2021" for a single year.
fn read_stint(text: Str) -> Stint? {
  (id, some(span)) = text.cut(' ') else return none
  (from, to) = span.cut('-')
  first = try u16.of(try from.to_int())
  last = try u16.of(try (to else from).to_int())
  if first > last { return none }
  Stint { group: try find_group(id), years: Years { first, last } }
}
