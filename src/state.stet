// What the server saves. Rows are held in memory, and each change is synced to a log on disk before
// the reply is sent. rulebook.stet lists the rules that a change has to follow.
import server/members
import server/saved_state
import server/store
import ./brood { Brood, BroodIndexes, Score }
import ./offer { Offer, OfferIndexes }
import ./profile { Profile, ProfileIndexes }
import ./references
import ./roles { Role }
import ./rulebook
import ./rules
import ./species { Species, SpeciesIndexes }
import ./tank { Tank, TankKey }

// Every member may see all of these rows. Email addresses are kept with the accounts, and not here.
pub type State {
  pub profiles: store.Table<Text, Profile, store.InMemory, ProfileIndexes> = store.Table(),
  pub catalog: store.Table<Text, Species, store.InMemory, SpeciesIndexes> = store.Table(),
  pub broods: store.Table<Text, Brood, store.InMemory, BroodIndexes> = store.Table(),
  pub tanks: store.Table<TankKey, Tank> = store.Table(),
  pub offers: store.Table<Text, Offer, store.InMemory, OfferIndexes> = store.Table(),
  pub is_practice: Bool = false,
  pub last_vouch_number: Int = 0,
  pub last_brood_number: Int = 0,
}

pub State is store.Tables

pub fn State.is_active(self, member_id: Str) -> Bool { @profiles.get(member_id)?.has_left == false }

pub fn State.has_open_offer(self, tank: TankKey) -> Bool {
  claim result == any id: Text {
    @offers.row(id) is some(saved) and saved.is_open and saved.tank() == tank
  }

  @offers.count_by(it => it.open, tank) > 0
}

pub fn State.has_scored(self, member_id: Text, species_id: Text) -> Bool {
  @broods.count_by(it => it.score, Score { breeder_id: member_id, species_id }) > 0
}

pub const database = saved_state.Database<State>.new()

// Users sign in with an email address that they've shown is theirs. Their session is in a cookie.
pub const store_options: saved_state.Options = saved_state.Options {
  members: members.Options {
    token_transport: :cookie,
    names: :confirmed_emails,
    top_role: Role.keeper.rank(),  // This lets a new keeper demote the one who has stepped down.
  },
}

pub State is saved_state.Stored {
  keeps_members = true
  keeps_jobs = true
  staff_role = Role.keeper.rank()

  // This runs after every change, whichever mutation, job or sign-up made it. If a rule is broken,
  // nothing is saved.
  fn rules(before: State, after: State, edit tx: saved_state.Tx) {
    // A new field won't compile until it's listed here, as a reminder to give it rules.
    State {
      profiles: _,
      catalog: _,
      broods: _,
      tanks: _,
      offers: _,
      is_practice,
      last_vouch_number: _,
      last_brood_number: _,
    } = after

    rulebook.for_every_change(before, after, edit tx)
    if is_practice != before.is_practice {
      rulebook.for_starting_or_ending_practice(before, after, edit tx)
    } else {
      rulebook.for_any_other_change(before, after, edit tx)
    }

    // The proof that a map has no step twice rests on this. Only tests skip proofs.
    if not tx.skips_proof {
      proved require if rules.has_no_entry_twice(before) { rules.has_no_entry_twice(after) }
    }
  }

  // This runs after every change too, and a release also runs it on the rows that it starts with.
  fn invariants(before: State, after: State, edit checks: saved_state.Checks) {
    rulebook.for_every_saved_row(before, after, edit checks)

    // The rules about references only read the rows that changed, and this shows that they cover
    // all the rest.
    proved require if references.are_whole(before) and checks.have_passed() {
      references.are_whole(after)
    }
  }
}
