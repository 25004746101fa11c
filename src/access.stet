// Who may see and do what. Queries and mutations get their rows from here, and those that are only
// for organizers take `Staff`.
import server/backend { User }
import ./model/boil { Boil }
import ./state { State }

// Returns the newest boil and its id. Everyone who is signed in may read it.
pub fn current_boil(db: State, _user: User) -> (Text, Boil)? {
  db.boils.all().reversed().limit(1).to_list().first()
}
