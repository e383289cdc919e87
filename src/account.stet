// Signing in, and a member's own account. Nobody joins by themselves, since a breeder could then
// open a second account and vouch for their own broods.
import calls { Edit }
import time { Date }
import server/backend { Now, Password, Session, User }
import ./access { Caller }
import ./names
import ./profile { Profile, UserName }
import ./state { State, database }

pub data Me { id: Text, name: UserName, is_keeper: Bool, today: Date }
pub data Member { key id: Text, name: Text }

pub fn member(db: State, id: Str) -> Member { Member { id, name: name_of(db, id) } }

pub fn name_of(db: State, id: Str) -> UserName {
  db.profiles.get(id)?.name else panic("everyone whom the board mentions has a profile")
}

// Breeders pick their supplier by name, so a namesake could be given someone else's bonus.
pub fn check_name_is_free(db: State, id: Str, name: Str) {
  wanted = names.key_of(name)
  is_own = db.profiles.get(id) is some(own) and names.key_of(own.name) == wanted
  if count_named(db, wanted) > if is_own { 1 } else { 0 } {
    fail calls.invalid("Another member has that name. Add an initial.", field: "name")
  }
}

// Adds someone whom the board names by itself. Their name gets a number if it's taken.
pub fn add_profile(edit db: State, id: Text, wanted: UserName) {
  claim identical(db, State { ..old db, profiles: db.profiles })
  claim db.profiles.differs_only_at(old db.profiles, id) and db.profiles.row(id) is not none
  claim has_no_new_namesakes(db, old db)

  var name = copy wanted, number = 1
  while count_named(db, names.key_of(name)) > 0 {
    number += 1
    name = "{wanted} {number}"
  }

  db.profiles.insert(id, Profile { name })
}

export query me(user: User, now: Now, db: State) -> Me {
  Caller { id, is_keeper, today } = Caller.viewing(user, now)
  Me { id, name: name_of(db, id), is_keeper, today }
}

// Everyone who could have supplied the user's fish, which includes those who have since left.
export query others(user: User, db: State) -> List<Member> {
  ids = db.profiles.all().keys().filter(id => id != user.id)
  ids.map(id => member(db, id)).sorted_by(it => names.key_of(it.name))
}

export mutation rename(user: User, edit db: State, name: Edit<UserName>) -> UserName {
  new_name = name.over(name_of(db, user.id))
  check_name_is_free(db, user.id, new_name)
  _ = db.profiles.update(user.id, profile => { profile.name = new_name })
  new_name
}

export mutation sign_in(edit session: Session, email: Text, password: Password) by anyone {
  safe to repeat

  backend.sign_in(edit session, email, password, database)
}

export mutation change_password(
  edit session: Session,
  user: User,
  old_password: Password,
  new_password: Password,
) {
  backend.change_password(edit session, user, old_password, new_password, database, (_, _) => {})
}

// ## Namesakes

fn count_named(db: State, name_key: Text) -> Int { db.profiles.count_by(it => it.name, name_key) }

pub spec fn has_no_new_namesakes(db: State, before: State) -> Bool {
  every name_key: Text {
    db.profiles.rows_with(it => it.name, name_key).size()
      <= max(1, before.profiles.rows_with(it => it.name, name_key).size())
  }
}
