// What the server saves, and the rules that it follows. Rows are held in memory, and each change is
// synced to a log on disk before the reply is sent.
import server/members
import server/saved_state
import server/store
import ./roles { Role }
import ./species { Species }

// A form shows the message that follows each `where`.
pub type UserName = Text
  where not it.is_blank() and it.char_count() <= 40, "Enter a name of up to 40 characters."

// `has_left` is true while their account is disabled.
pub data Profile { name: UserName, has_left: Bool = false }

// Every member may see all of these rows. Email addresses are kept with the accounts, and not here.
pub type State {
  pub profiles: store.Table<Text, Profile> = store.Table(),  // by account id
  pub catalog: store.Table<Text, Species, store.InMemory, SpeciesIndexes> = store.Table(),
}

pub State is store.Tables

// A species that was listed twice could be scored twice.
pub data SpeciesIndexes { identity: store.Index<Text> }

pub SpeciesIndexes is store.Indexes<Text, Species> {
  fn add_keys(edit self, _id: Text, listed: Species) { @identity.add_unique(listed.identity()) }
}

pub const database = saved_state.Database<State>.new()

// Users sign in with an email address that they've shown is theirs. Their session is in a cookie.
pub const store_options: saved_state.Options = saved_state.Options {
  members: members.Options {
    token_transport: :cookie,
    names: :confirmed_emails,
    top_role: Role.keeper.rank(),  // This lets a new keeper demote the one who has stepped down.
  },
}

pub State is saved_state.Stored {
  keeps_members = true
  keeps_jobs = true
  staff_role = Role.keeper.rank()

  // This runs after every change, whichever mutation, job or sign-up made it. If a rule is broken,
  // nothing is saved.
  fn rules(before: State, after: State, edit tx: saved_state.Tx) {
    State { profiles, catalog } = after
    is_keeper = roles.is_keeper(tx.role)

    only_own_profile = profiles.all_changes(before.profiles, (id, _, _) => id == tx.user_id)
    tx.guard_rule("only the keeper changes someone else's profile", only_own_profile or is_keeper)

    same_species = catalog.all_changes(before.catalog, (_, _, _) => false)
    tx.guard_rule("only the keeper changes the species list", same_species or is_keeper)
  }
}
