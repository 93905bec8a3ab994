// What the tables hold, in the words that claims use. None of this is built into the server, so it
// may look inside any buyer's rows.
import server/private_rows
import ./core/history { Mark }
import ./state { State }

pub spec fn saved_mark(state: State, buyer: Text, post: Text) -> Mark? {
  row = try state.marks.row((buyer, post))
  try row.read(private_rows.read_as(row.owner))
}
