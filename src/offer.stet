// An offer of fish as it's saved, with everyone who has asked for a bag of it.
import time { Date }
import server/store
import ./tank { MemberId, SpeciesId, TankKey, owner_of, species_of }

pub type BagCount = Int where 1 <= it <= 50, "Offer from 1 to 50 bags."
pub type OfferNote = Text where it.char_count() <= 300, "Keep the note to 300 characters."

// A waiting request is reserved or queued, according to its position in the line.
pub type Progress = waiting | handed_over(Date) | received

// An offer numbers its requests as they come, so that a late click can't act on a newer one.
pub data Request { number: Int, asker_id: Text, progress: Progress = :waiting }

// Why a request ended without fish, when that wasn't its asker's choice.
pub type Ending = turned_down | withdrawn | all_gone | no_longer_kept | giver_left | asker_left

pub data Notice { number: Int, asker_id: Text, ending: Ending }

// `requests` is one line, in the order of asking. The first `bags` of them have a bag each, and the
// rest are the queue. So when one leaves the line, its bag passes to whoever has waited longest.
pub type Offer {
  pub readonly giver_id: Text,
  pub readonly species_id: Text,
  pub readonly bags: BagCount,
  pub readonly note: OfferNote,
  pub readonly is_open: Bool = true,
  pub readonly requests: List<Request> = [],
  pub readonly notices: List<Notice> = [],  // until they're dismissed
  pub readonly last_number: Int = 0,
}
  // Nobody is ahead of an earlier asker, or in the line twice.
  // allow(slow-guard): the line has at most one request for each member of the club.
  claim every later in 0..@requests.size {
    every earlier in 0..later {
      @requests[earlier].number < @requests[later].number
        and @requests[earlier].asker_id != @requests[later].asker_id
    }
  }
  claim every it in @requests { it.number <= @last_number and it.asker_id != @giver_id }
  // Nobody in the queue has been handed fish, and a closed offer has nobody waiting.
  claim every position, it in @requests {
    if it.progress is :waiting { @is_open } else { position < @bags }
  }

pub Offer is store.Row

pub fn Offer.new(giver_id: Text, species_id: Text, bags: BagCount, note: OfferNote = "") -> Offer {
  Offer { giver_id, species_id, bags, note }
}

// The tank whose fish are offered.
pub fn Offer.tank(self) -> TankKey {
  // The index, the rules and their claims all call these, so nothing else would notice a slip.
  claim species_of(result) == @species_id and owner_of(result) == @giver_id
  claim result == (SpeciesId(@species_id), MemberId(@giver_id))

  (SpeciesId(@species_id), MemberId(@giver_id))
}

// The same, or none once the offer has closed.
pub fn Offer.open_tank(self) -> TankKey? {
  if @is_open { @tank() } else { none }
}

pub fn Offer.has_bag_at(self, position: Int) -> Bool { position < @bags }

pub fn Offer.position_of(self, asker_id: Str) -> Int? {
  @requests.find_where(it => it.asker_id == asker_id)
}

// Returns the new request's number.
pub fn Offer.join(edit self, asker_id: Text) -> Int {
  proved require @is_open and asker_id != @giver_id and @position_of(asker_id) is none

  @last_number += 1
  @requests.push(Request { number: @last_number, asker_id })
  @last_number
}

// For a request that ends by its asker's own choice.
pub fn Offer.leave(edit self, position: Int) { _ = @requests.remove(position) }

pub fn Offer.end(edit self, position: Int, ending: Ending) {
  proved require 0 <= position < @requests.size and @requests[position].progress is :waiting
  claim @has_ended(old self, (old @requests)[position].asker_id, ending)
    and @is_open == old @is_open

  Request { number, asker_id, .. } = @requests.remove(position)
  @notices.push(Notice { number, asker_id, ending })
}

pub fn Offer.hand_over(edit self, position: Int, today: Date) {
  proved require position < @bags

  @requests[position].progress = :handed_over(today)
}

pub fn Offer.receive(edit self, position: Int) {
  proved require position < @bags

  @requests[position].progress = :received
  if @requests.count(it => it.progress is :received) == @bags { @close(:all_gone) }
}

// Only the waiting requests end, since the others' fish have left the giver's hands.
pub fn Offer.close(edit self, ending: Ending) {
  claim @has_ended(old self, none, ending) and not @is_open
  claim @requests.count(it => it.progress is :received)
    == (old @requests).count(it => it.progress is :received)

  waiting = @requests.filter(it => it.progress is :waiting)
  @notices.append(waiting.map(it => Notice { number: it.number, asker_id: it.asker_id, ending }))
  @requests.retain(it => it.progress is not :waiting)
  @is_open = false
}

// For a member who has been disabled. Returns whether that changed anything.
pub fn Offer.part_with(edit self, member_id: Text) -> Bool {
  claim @has_parted_with(old self, member_id) and (result or identical(self, old self))

  if @is_open and @giver_id == member_id {
    @close(:giver_left)
    return true
  }

  position = @position_of(member_id) else return false
  if @requests[position].progress is not :waiting { return false }
  @end(position, :asker_left)
  true
}

pub spec fn Offer.has_parted_with(self, was: Offer, member_id: Text) -> Bool {
  if was.is_open and was.giver_id == member_id {
    not @is_open and @has_ended(was, none, :giver_left)
  } else {
    @is_open == was.is_open and @has_ended(was, member_id, :asker_left)
  }
}

// Whether this is `was`, but that the waiting requests of one asker, or else of all, have ended,
// each with a notice.
pub spec fn Offer.has_ended(self, was: Offer, asker_id: Text?, ending: Ending) -> Bool {
  (@giver_id, @species_id, @bags, @note) == (was.giver_id, was.species_id, was.bags, was.note)
    and (every it in @requests { was.requests.has(it) })
    and (every it in was.notices { @notices.has(it) })
    and every it in was.requests {
      if it.progress is :waiting and (asker_id is none or asker_id == it.asker_id) {
        not @requests.has(it)
          and @notices.has(Notice { number: it.number, asker_id: it.asker_id, ending })
      } else {
        @requests.has(it)
      }
    }
}

pub fn Offer.dismiss(edit self, seen: Notice) { @notices.retain(it => it != seen) }

pub fn Offer.awaits_an_answer(self) -> Bool { @requests.any(it => it.progress is :handed_over(_)) }

// Whether any asker has something to answer or to read here.
pub fn Offer.awaits_an_asker(self) -> Bool { @awaits_an_answer() or not @notices.is_empty() }

// An offer that's over and done with is in none of these, so no screen has to read it.
pub data OfferIndexes {
  open: store.Index<TankKey>,
  giver: store.Index<Text>,     // of each open offer
  awaiting: store.Index<Text>,  // by id, if it awaits an asker
}

pub OfferIndexes is store.Indexes<Text, Offer> {
  fn add_keys(edit self, id: Text, saved: Offer) {
    // The rules about open offers go by these indexes, so they mustn't miss one.
    claim if saved.is_open { @open.has(saved.tank()) and @giver.has(saved.giver_id) }

    if saved.is_open {
      @open.add(saved.tank())
      @giver.add(saved.giver_id)
    }

    if saved.awaits_an_asker() { @awaiting.add(id) }
  }
}
