// Who may do what. Every member sees the whole board, so this is about changing it.
import calls
import time { Date }
import server/backend { Tx, User }
import ./calendar
import ./roles
import ./state { State }

// Who is asking, and on which of the club's days.
pub data Caller { id: Text, is_keeper: Bool, today: Date }

pub fn Caller.viewing(user: User, now: Moment) -> Caller {
  Caller { id: user.id, is_keeper: roles.is_keeper(user.role), today: calendar.today(now) }
}

pub fn Caller.making(tx: Tx) -> Caller {
  Caller { id: tx.user_id, is_keeper: roles.is_keeper(tx.role), today: calendar.today(tx.now) }
}

// A supplier is any member but the caller, who would otherwise collect their own bonus.
pub fn check_supplier(db: State, caller: Caller, supplier_id: Text?) {
  id = supplier_id else return
  if id == caller.id { fail calls.invalid("You can't be your own supplier.") }
  if not db.profiles.has(id) { fail calls.invalid("Choose a supplier from the list.") }
}
