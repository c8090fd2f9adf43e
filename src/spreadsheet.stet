// The route that downloads the list as a spreadsheet.
import csv
import server/http { Anyone, Request, Response }
import server/sheets
import server/verbs { Verbs }
import ./factors
import ./filters { Filter, has_only_known_filters, refuse_unknown_filters }
import ./lists
import ./name_cells
import ./reports { Entry }
import ./rows

pub fn add_routes(edit router: http.Router<()>) {
  router.with(lists.whole_register, group => group.read("GET /links.csv", download))
}

fn download(_: Anyone, request: Request, filter: Filter) -> Response {
  // After the headings, each row is for the next link of the list that these filters give.
  claim before csv.Writer.write_row_with_nulls(_, cells, _, _) {
    if csv.Writer.write_row_with_nulls.calls.size == 0 {
      cells == headings
    } else {
      any lists.worst_first(_, asked) returned entries {
        asked == filter
          and entries.get(csv.Writer.write_row_with_nulls.calls.size - 1) is some(entry)
          and cells_of(entry) == cells
      }
    }
  }

  claim if succeeds {
    any lists.worst_first(_, _) returned entries {
      csv.Writer.write_row_with_nulls.calls.size == entries.size + 1
    }
  }

  claim if succeeds { has_only_known_filters(request) }
  claim if fails {
    refuse_unknown_filters failed _ or rows.all failed _ or factors.critical_of failed _
  }

  // There are no nulls, but only this method lets each row choose its name's format.
  var sheet = csv.Writer.for_people(',')
  sheet.write_row_with_nulls(headings, [])

  // Only the name has to stay as it was typed. The other cells are meant to be read as values.
  var formats = List.filled(headings.size, csv.ColumnFormat.general)
  for at, entry in lists.worst_first(request, filter) {
    invariant csv.Writer.write_row_with_nulls.calls.size == at + 1

    formats[name_column] = name_cells.format_for(entry.row.link.name)
    sheet.write_row_with_nulls(cells_of(entry), [], formats)
  }

  sheets.download("links.csv", sheet)
}

const headings: List<Text> = [
  "id", "name", "revision", "flagged", "length_m", "frequency_mhz", "status", "critical_k",
  "obstacle_distance_m", "obstacle_ground_m",
]

const name_column = headings.find("name") else panic("no column has the name")

// There's a cell for each of the headings, in the same order.
fn cells_of(entry: Entry) -> List<Text> {
  [
    "{entry.row.id}",
    entry.row.link.name,
    "{entry.row.link.revision}",
    "{entry.row.link.is_flagged}",
    "{entry.row.link.profile.length_m}",
    "{entry.row.link.profile.frequency_mhz}",
    entry.status().name,
    if entry.critical.factor is some(k) { "{k}" } else { "" },
    "{entry.critical.obstacle.distance_m}",
    "{entry.critical.obstacle.ground_m}",
  ]
}
