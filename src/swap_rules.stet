// The rules of the swap table, which rulebook.stet applies. Like those in rules.stet,
// they're written apart from the mutations' checks.
import server/saved_state { Tx }
import ./calendar
import ./keeping
import ./offer { Offer, Request }
import ./state { State }
import ./tank { Entry, MemberId, SpeciesId, TankKey }

// ## What's true of every offer

pub fn is_each_offered_once(before: State, after: State) -> Bool {
  after.offers.all_new_values(
    before.offers,
    saved => saved.open_tank(),
    tank => {
      after.offers.count_by(it => it.open, tank else return true) <= 1
    },
  )
}

// This can be broken by a change to an offer, a tank, a brood or a profile.
pub fn is_each_giver_keeping(before: State, after: State) -> Bool {
  State { profiles, broods, tanks, offers, .. } = after
  offers.all_new_values(
    before.offers,
    saved => saved.open_tank(),
    tank => keeping.keeps(after, tank else return true),
  )
    and tanks.all_changes(before.tanks, (key, _, _) => offers_only_what_it_has(after, key))
    and broods.all_changes(before.broods, (_, was, now) => {
      earlier = was else return true
      (now?.tank() == earlier.tank() and now?.number == earlier.number)
        or offers_only_what_it_has(after, earlier.tank())
    })
    and profiles.all_changes(before.profiles, (id, was, _) => {
      was?.has_left != false or after.is_active(id) or offers.count_by(it => it.giver, id) == 0
    })
}

fn offers_only_what_it_has(db: State, tank: TankKey) -> Bool {
  keeping.has_fish(db, tank) or not db.has_open_offer(tank)
}

// ## How an offer may change
// `was` is none for an offer that's being added, and `now` for one that's being removed.

pub fn is_each_made_and_closed_fairly(before: State, after: State, tx: Tx) -> Bool {
  after.offers.all_changes(before.offers, (_, was, now) => {
    later = now else return false
    earlier = was else return later.giver_id == tx.user_id
    has_same_terms = later.giver_id == earlier.giver_id
      and later.species_id == earlier.species_id
      and later.bags == earlier.bags
      and later.note == earlier.note

    may_close = later.giver_id == tx.user_id
      or not after.is_active(later.giver_id)
      or later.requests.count(it => it.progress is :received) == later.bags
    has_same_terms and (later.is_open == earlier.is_open or (earlier.is_open and may_close))
  })
}

pub fn is_each_step_taken_in_person(before: State, after: State, tx: Tx) -> Bool {
  after.offers.all_changes(before.offers, (_, was, now) => {
    later = now else return true
    earlier = was else return later.requests.is_empty()

    later.requests.all(request => {
      earlier.requests.has(request)
        or is_new_and_own(request, earlier, tx)
        or earlier.requests.any(previous => may_advance(previous, request, later, after, tx))
    })
      and earlier.requests.all(request => {
        later.requests.any(it => it.number == request.number) or may_end(request, later, after, tx)
      })
  })
}

// The line is in the order of its numbers, so a higher one than any yet is at the back.
fn is_new_and_own(request: Request, earlier: Offer, tx: Tx) -> Bool {
  request.number > earlier.last_number
    and request.asker_id == tx.user_id
    and request.progress is :waiting
}

fn may_advance(was: Request, now: Request, later: Offer, after: State, tx: Tx) -> Bool {
  if now.number != was.number or now.asker_id != was.asker_id { return false }
  match (was.progress, now.progress) {
    (:waiting, :handed_over(day)) => later.giver_id == tx.user_id and day == calendar.today(tx.now)
    (:handed_over(day), :received) => now.asker_id == tx.user_id
      and after.tanks.get((SpeciesId(later.species_id), MemberId(now.asker_id))) is some(tank)
      and tank.entries.has(Entry { supplier_id: later.giver_id, day })
    else => false
  }
}

fn may_end(request: Request, later: Offer, after: State, tx: Tx) -> Bool {
  match request.progress {
    :received => false
    :handed_over(_) => request.asker_id == tx.user_id
    :waiting => request.asker_id == tx.user_id
      or later.giver_id == tx.user_id
      or not later.is_open
      or not after.is_active(request.asker_id)
  }
}

// A request that someone else ends leaves a notice, which only its asker can clear.
pub fn is_each_asker_told_why(before: State, after: State, tx: Tx) -> Bool {
  after.offers.all_changes(before.offers, (_, was, now) => {
    earlier = was else return true
    later = now else return true
    earlier.notices.all(notice => notice.asker_id == tx.user_id or later.notices.has(notice))
      and earlier.requests.all(request => {
        request.asker_id == tx.user_id
          or later.requests.any(it => it.number == request.number)
          or later.notices.any(
            it => it.number == request.number and it.asker_id == request.asker_id
          )
      })
  })
}
