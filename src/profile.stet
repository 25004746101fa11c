// What someone tells the boil about themselves.
import calls { Edit }
import server/backend { User }
import server/private_rows { Private }
import ./access
import ./state { Phone, State, UserName }

pub data Details { name: UserName, phone: Phone? }

export query mine(user: User, db: State) -> Details { details_of(db, user) }

fn details_of(db: State, user: User) -> Details {
  name = db.names.get(user.id) else panic("every account is given a name")
  Details { name, phone: access.phone_of(db, user, user.id) }
}

export mutation update(user: User, edit db: State, change: Edit<Details>) -> Details {
  details = change.over(details_of(db, user))
  db.names.put(user.id, details.name)
  match details.phone {
    some(phone) => db.phones.put(user.id, Private(user.id, phone))
    none => db.phones.remove(user.id)
  }

  details
}
