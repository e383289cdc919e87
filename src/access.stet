// Who may do what. Every member sees the whole board, so this is about changing it.
import calls
import time { Date }
import server/backend { Tx, User }
import ../share/club
import ./brood { Brood }
import ./calendar
import ./keeping
import ./offer { Notice, Offer }
import ./roles
import ./species { Species }
import ./state { State }
import ./tank { TankKey, species_of }

// Who is asking, and on which of the club's days.
pub data Caller { id: Text, is_keeper: Bool, today: Date }

pub fn Caller.viewing(user: User, now: Moment) -> Caller {
  Caller { id: user.id, is_keeper: roles.is_keeper(user.role), today: calendar.today(now) }
}

pub fn Caller.making(db: State, tx: Tx) -> Caller {
  // The change may save their id, which the screens will look up.
  if not db.profiles.has(tx.user_id) { panic("every account has a profile") }

  Caller { id: tx.user_id, is_keeper: roles.is_keeper(tx.role), today: calendar.today(tx.now) }
}

const not_listed = "Choose a supplier from the list."

// A supplier is any member but the caller, who would otherwise collect their own bonus.
pub fn check_supplier(db: State, caller: Caller, supplier_id: Text?) {
  id = supplier_id else return
  if id == caller.id { fail calls.invalid("You can't be your own supplier.") }
  if not db.profiles.has(id) { fail calls.invalid(not_listed) }
}

// Returns why this member can't be added as a confirmed brood's supplier, or none if they can. They
// may have left the club, or be the keeper who is adding them.
pub fn supplier_refusal(db: State, saved: Brood, chosen_id: Text?) -> Str? {
  claim if saved.stage is :confirmed(award) {
    (result is none)
      == (chosen_id is some(id)
        and db.profiles.has(id)
        and id != saved.breeder_id
        and id != award.voucher_id)
  }

  member_id = chosen_id else return not_listed
  if not db.profiles.has(member_id) { return not_listed }
  if saved.breeder_id == member_id { return "A breeder can't be their own supplier." }
  if saved.award()?.voucher_id == member_id {
    return "They vouched for this brood, so they can't earn a bonus from it."
  }

  none
}

pub fn species_to_read(db: State, id: Str) -> Species {
  db.catalog.get(id) else fail calls.not_found("That species isn't on the club's list.")
}

pub type BroodAction = correct | count | mark_lost | delete | vouch | strike | add_supplier

// Returns the brood if the caller may do `action` to it. Otherwise the page shows why they may not.
pub fn brood_for(db: State, caller: Caller, id: Str, action: BroodAction) -> Brood {
  saved = brood_to_read(db, id)
  permit(db, caller, saved, action)
  saved
}

pub fn permit(db: State, caller: Caller, saved: Brood, action: BroodAction) {
  if refusal(db, caller, saved, action) is some(reason) { fail calls.forbidden(reason) }
}

pub fn brood_to_read(db: State, id: Str) -> Brood {
  db.broods.get(id) else fail calls.not_found("That brood isn't on the board any more.")
}

// Returns why the caller may not do `action` to this brood, or none if they may. Each brood's card
// asks this too, so the page offers only what the server would allow.
pub fn refusal(db: State, caller: Caller, saved: Brood, action: BroodAction) -> Str? {
  spec is_theirs = saved.breeder_id == caller.id

  // The club's rules would all hold if everything were refused, so these say when it's allowed.
  claim if action is :vouch {
    (result is none)
      == (saved.stage is :counted(_)
        and db.profiles.row(saved.breeder_id)?.has_left == false
        and not is_theirs
        and saved.spawning.supplier_id != caller.id
        and time.days_between(saved.spawning.hatched_on, caller.today) >= 60
        and not repeats_a_score(db, saved))
  }

  claim if action is :strike {
    (result is none) == (caller.is_keeper and saved.stage is :confirmed(_))
  }

  claim if action is :add_supplier {
    (result is none)
      == (caller.is_keeper and saved.stage is :confirmed(_) and saved.spawning.supplier_id is none)
  }

  claim if action is :delete {
    (result is none) == (is_theirs and saved.stage is :growing | :counted(_) | :lost)
  }

  claim if action is :mark_lost {
    (result is none) == (is_theirs and saved.stage is :growing | :counted(_))
  }

  match action {
    :correct | :count | :mark_lost | :delete => breeder_refusal(caller, saved, action)
    :strike => strike_refusal(caller, saved)
    :vouch => vouch_refusal(db, caller, saved)
    :add_supplier => add_supplier_refusal(caller, saved)
  }
}

// This goes by the rows, so that it would notice a slip in the index of scores.
spec fn repeats_a_score(db: State, saved: Brood) -> Bool {
  any id: Text {
    db.broods.row(id) is some(other)
      and other.stage is :confirmed(_)
      and other.breeder_id == saved.breeder_id
      and other.spawning.species_id == saved.spawning.species_id
  }
}

const too_young = "These fry are too young. They have to reach {club.qualifying_days} days."
const was_lost = "This brood has been marked as lost."

fn breeder_refusal(caller: Caller, saved: Brood, action: BroodAction) -> Str? {
  if saved.breeder_id != caller.id { return "Only its breeder can change a brood." }
  if saved.award() is not none {
    return "A brood can't be changed once someone has vouched for it."
  }

  if action is :delete { return none }
  if saved.stage is :lost { return was_lost }
  if action is :count and not saved.is_old_enough(caller.today) { return too_young }
  none
}

fn vouch_refusal(db: State, caller: Caller, saved: Brood) -> Str? {
  if not db.is_active(saved.breeder_id) {
    return "The breeder has left the club, so nobody can vouch for this brood."
  }

  if saved.breeder_id == caller.id { return "You can't vouch for your own brood." }
  if saved.spawning.supplier_id == caller.id {
    return "You supplied the parents and would earn a bonus, so someone else has to vouch."
  }

  if not saved.is_old_enough(caller.today) { return too_young }
  match saved.stage {
    :growing => "The breeder hasn't counted these fry yet."
    :lost => was_lost
    :confirmed(_) => "Someone has already vouched for this brood."
    :struck(_, _) => "The keeper has struck this brood out."
    :counted(_) if db.has_scored(saved.breeder_id, saved.spawning.species_id) =>
      "The breeder has already scored this species, with another brood."
    :counted(_) => none
  }
}

fn strike_refusal(caller: Caller, saved: Brood) -> Str? {
  if not caller.is_keeper { return "Only the keeper can strike out a brood." }
  match saved.stage {
    :confirmed(_) => none
    :struck(_, _) => "This brood has already been struck out."
    else => "Only a confirmed brood can be struck out."
  }
}

fn add_supplier_refusal(caller: Caller, saved: Brood) -> Str? {
  if not caller.is_keeper { return "Only the keeper can add a supplier." }
  match saved.stage {
    :confirmed(_) if saved.spawning.supplier_id is none => none
    :confirmed(_) => "This brood already names a supplier."
    :struck(_, _) => "This brood has been struck out."
    else => "A supplier can only be added to a confirmed brood."
  }
}

// ## The swap table
// A keeper has no more say here than any other member.

pub fn permit_offering(db: State, tank: TankKey) {
  _ = species_to_read(db, species_of(tank))
  if offering_refusal(db, tank) is some(reason) { fail calls.forbidden(reason) }
}

pub fn offering_refusal(db: State, tank: TankKey) -> Str? {
  if not keeping.keeps(db, tank) { return "You can only offer a species that you keep." }
  if db.has_open_offer(tank) { return "You already have an open offer of this species." }

  none
}

pub type OfferAction = ask | withdraw

pub fn offer_for(db: State, caller: Caller, id: Str, action: OfferAction) -> Offer {
  saved = offer_to_read(db, id)
  if offer_refusal(db, caller.id, saved, action) is some(reason) { fail calls.forbidden(reason) }
  saved
}

pub fn offer_to_read(db: State, id: Str) -> Offer {
  db.offers.get(id) else fail calls.not_found("That offer isn't on the table any more.")
}

pub fn offer_refusal(db: State, member_id: Str, saved: Offer, action: OfferAction) -> Str? {
  // The swap table's rules would all hold if everything were refused, so these say when it isn't.
  claim if action is :withdraw {
    (result is none) == (saved.is_open and saved.giver_id == member_id)
  }

  claim if action is :ask {
    (result is none)
      == (saved.is_open
        and saved.giver_id != member_id
        and db.profiles.row(member_id)?.has_left == false
        and every it in saved.requests { it.asker_id != member_id })
  }

  if not saved.is_open { return "That offer has closed." }
  match action {
    :withdraw if saved.giver_id != member_id => "Only its giver can withdraw an offer."
    :ask if saved.giver_id == member_id => "You can't ask for your own fish."
    :ask if saved.position_of(member_id) is not none => "You've already asked for a bag of these."

    // Their call may have been on its way when they were disabled.
    :ask if not db.is_active(member_id) => "Your account is disabled."
    else => none
  }
}

pub type RequestAction = cancel | turn_down | hand_over | answer

// Returns the request's position in the line, if the caller may do `action` to it.
pub fn request_for(caller: Caller, saved: Offer, number: Int, action: RequestAction) -> Int {
  position = saved.requests.find_where(it => it.number == number)
    else fail calls.not_found("That request has ended.")
  if request_refusal(caller.id, saved, position, action) is some(reason) {
    fail calls.forbidden(reason)
  }

  position
}

pub fn request_refusal(member_id: Str, saved: Offer, position: Int, action: RequestAction) -> Str? {
  require 0 <= position < saved.requests.size
  spec is_asker = saved.requests[position].asker_id == member_id
  spec progress = saved.requests[position].progress
  claim (result is none) == match action {
    :cancel => is_asker and progress is :waiting
    :turn_down => saved.giver_id == member_id and progress is :waiting
    :hand_over => saved.giver_id == member_id and progress is :waiting and position < saved.bags
    :answer => is_asker and progress is :handed_over(_)
  }

  request = saved.requests[position]
  match action {
    :cancel if request.asker_id != member_id => "Only whoever asked can cancel a request."
    :turn_down if saved.giver_id != member_id => "Only the giver can turn a request down."
    :hand_over if saved.giver_id != member_id => "Only the giver can hand a bag over."
    :answer if request.asker_id != member_id => "Only whoever asked can say if they got the fish."
    else => match request.progress {
      :received => "Those fish have already been received."
      :handed_over(_) if action is not :answer => "That bag has already been handed over."
      :waiting if action is :answer => "That bag hasn't been handed over yet."
      :waiting if action is :hand_over and not saved.has_bag_at(position) =>
        "They're in the queue, and have no bag reserved."
      else => none
    }
  }
}

pub fn notice_for(caller: Caller, saved: Offer, number: Int) -> Notice {
  saved.notices.first_where(it => it.number == number and it.asker_id == caller.id)
    else fail calls.not_found("That notice has already been dismissed.")
}
