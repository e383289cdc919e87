// An offer of fish as it's saved, with everyone who has asked for a bag of it.
import time { Date }
import server/store

pub type BagCount = Int where 1 <= it <= 50, "Offer from 1 to 50 bags."
pub type OfferNote = Text where it.char_count() <= 300, "Keep the note to 300 characters."

// A waiting request is reserved or queued, according to its position in the line.
pub type Progress = waiting | handed_over(Date) | received

// An offer numbers its requests as they come, so that a late click can't act on a newer one.
pub data Request { number: Int, asker_id: Text, progress: Progress = :waiting }

// Why a request ended without fish, when that wasn't its asker's choice.
pub type Ending = turned_down | withdrawn | all_gone | no_longer_kept | giver_left | asker_left

pub data Notice { number: Int, asker_id: Text, ending: Ending }

// `requests` is one line, in the order of asking. The first `bags` of them have a bag each, and the
// rest are the queue. So when one leaves the line, its bag passes to whoever has waited longest.
pub type Offer {
  pub readonly giver_id: Text,
  pub readonly species_id: Text,
  pub readonly bags: BagCount,
  pub readonly note: OfferNote,
  pub readonly is_open: Bool = true,
  pub readonly requests: List<Request> = [],
  pub readonly notices: List<Notice> = [],  // until they're dismissed
  pub readonly last_number: Int = 0,
}
  // Nobody is ahead of an earlier asker, or in the line twice.
  // allow(slow-guard): the line has at most one request for each member of the club.
  claim every later in 0..@requests.size {
    every earlier in 0..later {
      @requests[earlier].number < @requests[later].number
        and @requests[earlier].asker_id != @requests[later].asker_id
    }
  }
  claim every it in @requests { it.number <= @last_number and it.asker_id != @giver_id }
  // Nobody in the queue has been handed fish, and a closed offer has nobody waiting.
  claim every position, it in @requests {
    if it.progress is :waiting { @is_open } else { position < @bags }
  }

pub Offer is store.Row

pub fn Offer.new(giver_id: Text, species_id: Text, bags: BagCount, note: OfferNote = "") -> Offer {
  Offer { giver_id, species_id, bags, note }
}

// The species and the member whose fish are on offer, or none once it has closed.
pub fn Offer.open_tank(self) -> (Text, Text)? {
  if @is_open { (@species_id, @giver_id) } else { none }
}

pub fn Offer.has_bag_at(self, position: Int) -> Bool { position < @bags }

pub fn Offer.position_of(self, asker_id: Str) -> Int? {
  @requests.find_where(it => it.asker_id == asker_id)
}

// Returns the new request's number.
pub fn Offer.join(edit self, asker_id: Text) -> Int {
  proved require @is_open and asker_id != @giver_id and @position_of(asker_id) is none

  @last_number += 1
  @requests.push(Request { number: @last_number, asker_id })
  @last_number
}

// For a request that ends by its asker's own choice.
pub fn Offer.leave(edit self, position: Int) { _ = @requests.remove(position) }

pub fn Offer.end(edit self, position: Int, ending: Ending) {
  Request { number, asker_id, .. } = @requests.remove(position)
  @notices.push(Notice { number, asker_id, ending })
}

pub fn Offer.hand_over(edit self, position: Int, today: Date) {
  proved require position < @bags

  @requests[position].progress = :handed_over(today)
}

pub fn Offer.receive(edit self, position: Int) {
  proved require position < @bags

  @requests[position].progress = :received
  if @requests.count(it => it.progress is :received) == @bags { @close(:all_gone) }
}

// Only the waiting requests end, since the others' fish have left the giver's hands.
pub fn Offer.close(edit self, ending: Ending) {
  waiting = @requests.filter(it => it.progress is :waiting)
  @notices.append(waiting.map(it => Notice { number: it.number, asker_id: it.asker_id, ending }))
  @requests.retain(it => it.progress is not :waiting)
  @is_open = false
}

pub fn Offer.dismiss(edit self, seen: Notice) { @notices.retain(it => it != seen) }

pub fn Offer.awaits_an_answer(self) -> Bool { @requests.any(it => it.progress is :handed_over(_)) }

// Whether any asker has something to answer or to read here.
pub fn Offer.awaits_an_asker(self) -> Bool { @awaits_an_answer() or not @notices.is_empty() }
