// Who may see what. Queries and mutations get their rows from these functions. Those that take a
// `Staff` are for editors, since the server only gives one to a caller of that rank or above.
import server/backend { Staff }
import ./footage { Take }
import ./state { State }

// Every take by its id, in the order that they were logged.
pub fn takes(db: State, _editor: Staff) -> Map<Text, Take> { db.takes.all().to_map() }
