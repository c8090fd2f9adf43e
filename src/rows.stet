// Reads links from the store, each together with its id.
import error
import server/http { Request }
import ./state { database, Link, State }

// A link and the id that it was saved under. Only this module can make one, so no route can pair a
// link with another's id, or change it and keep its revision.
pub type Row { pub readonly id: Int, pub readonly link: Link }

pub fn find(request: Request, id: Int) -> Row {
  claim if succeeds { result.id == id }
  claim if succeeds {
    any row_in(_, asked) returned some(found) { asked == id and found == result }
  }

  error.found(database.read(request, state => row_in(state, id)))
}

fn row_in(state: State, id: Int) -> Row? {
  claim result?.link == state.links.row(id)
  claim if result is some(row) { row.id == id }

  Row { id, link: try state.links.get(id) }
}

pub spec fn are_in_id_order(rows: [Row]) -> Bool {
  every later in 0..rows.size {
    every i in 0..later { rows[i].id < rows[later].id }
  }
}

pub fn all(request: Request) -> List<Row> {
  claim if succeeds {
    any rows_in(_) returned found { found == result }
  }

  claim if succeeds { are_in_id_order(result) }

  database.read(request, state => rows_in(state))
}

fn rows_in(state: State) -> List<Row> {
  claim result.map(row => (row.id, row.link)) == state.links.entries()
  claim are_in_id_order(result)

  state.links.all().to_list().map(((id, link)) => Row { id, link })
}
