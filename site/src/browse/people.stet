import fields
import extra/data_table { DataTable, Query }
import ../app { Layout }
import ../college/larkfield { alumni, member }
import ../desk
import ../parts { AllowanceLeft, Person }
import ../rules/network { MemberId }

data Row {
  id: MemberId,
  name: Text,
  job: Text,
  field: Text,
  class_year: Text,
  links: Int,
  status: Text,
  left: Int?,
}

pub Row is fields.Fields

const link_counts = alumni.ids().map(id => alumni.contacts(id).size)

fn row_of(id: MemberId) -> Row {
  one = member(id)
  availability = desk.availability_of(id)
  is_out = availability.offer.is_opted_out
  Row {
    id,
    name: one.name,
    job: one.headline(),
    field: if one.is_graduate() { "Still looking" } else { one.field.label },
    class_year: "{one.class_year}",
    links: link_counts[id],
    status: if is_out {
      "Opted out"
    } else if availability.can_be_asked() {
      "Can help"
    } else {
      "Used up"
    },
    left: if is_out { none } else { availability.left },
  }
}

// The search and the filters are in the address, so Back from a profile returns to the same rows.
view People(
  edit search: Text = "",
  edit filter: Text = "",
  edit sort: Text = "",
  edit page: Int = 1,
  edit page_size: Int = 25,
) at "/people" in Layout {
  live query = Query {
    search: @search,
    filter: @filter,
    sort: @sort,
    page: @page,
    page_size: @page_size,
  }

  live columns = [
    data_table.column("name", "Name", also_shows: ["job"]),
    data_table.column("field", "Field", filter: true),
    data_table.column("class_year", "Class", cell_class: "wide-only"),
    data_table.column("links", "Ties", cell_class: "wide-only"),
    data_table.column("status", "Status", filter: true),
    data_table.column("left", "Allowance"),
  ]
  live rows = alumni.ids().map(id => row_of(id))
  live helper_count = alumni.ids().count(id => desk.availability_of(id).can_be_asked())
  live table = data_table.table(
    @rows,
    row => row.name,
    @columns,
    @query,
    default_sort: "name",
    on.query: (@search, @filter, @sort, @page, @page_size) = value.parts(),
  )

  <title>"People · A Warm Introduction"</title>
  <hgroup>
    <h1>"People"</h1>
    <p>
      "{@helper_count} of {@rows.size} members can be asked for help. Larkfield College and its alumni are invented."
    </p>
  </hgroup>
  <DataTable table={@table} label="People">
    view cell(row, field) {
      match field {
        "name" => <Person id={row.id}/>
        "left" => if row.left is not none { <AllowanceLeft id={row.id}/> }
        else => "{@table.cell_text(row, field)}"
      }
    }
  </DataTable>
}
