// The members who appear in the scenes, and the steps that they take by calling the server.
import calls { Edit, Seen }
import time { Date }
import server/scenarios { TestClient }
import ./account { signed_in }
import ./awards
import ./brood_cards { BroodCard, Facts }
import ./closing { Closing, Retreat }
import ./lines
import ./nursery { SpawningForm }
import ./offer { BagCount }
import ./offer_cards { SwapTable }
import ./people { invited }
import ./roles { Role }
import ./standings
import ./swap
import ./tank { Entry }
import ./tanks

pub data Actor { client: TestClient, id: Text }

pub fn actor(name: Str, role: Role = :member) -> Actor {
  (client, id) = invited(name, role)
  Actor { client, id }
}

// The first keeper disables or enables their account.
pub fn Actor.leave(self) {
  signed_in("keeper").send(Server.people.set_disabled(@id, true))
}

pub fn Actor.rejoin(self) {
  signed_in("keeper").send(Server.people.set_disabled(@id, false))
}

pub fn Actor.days_ago(self, days: Int) -> Date {
  @client.send(Server.account.me()).today.plus_days(-days) else never
}

// Returns the new brood's id.
pub fn Actor.log(self, species_id: Str, from: Actor? = none, days_old: Int = 60) -> Text {
  typed = SpawningForm { species_id, supplier_id: from?.id, hatched_on: @days_ago(days_old) }
  @client.send(Server.nursery.log(typed))
}

pub fn Actor.card(self, id: Str) -> BroodCard { @client.send(Server.brood_cards.one(id)) }
pub fn Actor.sees(self, id: Str) -> Seen<Facts> { Seen.of(@card(id).facts) }

// Logs a brood that's old enough, and counts twelve fry in it.
pub fn Actor.raise(self, species_id: Str, from: Actor? = none, days_old: Int = 60) -> Text {
  id = @log(species_id, from, days_old)
  @client.send(Server.nursery.count(@sees(id), 12))
  id
}

pub fn Actor.vouch(self, id: Str) { @client.send(Server.awards.vouch(@sees(id))) }

pub fn Actor.strike(self, id: Str) {
  @client.send(Server.awards.strike(@sees(id), "They're hybrids."))
}

pub fn Actor.add_supplier(self, id: Str, supplier: Actor?) {
  @client.send(Server.awards.add_supplier(@sees(id), supplier?.id))
}

// A member's points and bonus, as this actor is shown them.
pub fn Actor.total_of(self, member_id: Str) -> Int {
  @client.send(Server.standings.score_sheet(member_id)).standing.total
}

// Takes a day such as "2025-01-10".
pub fn date(day: Str) -> Date { Date.parse(day) else panic("that isn't a date") }

// With no `from`, the stock is from outside the club.
pub fn Actor.enter_stock(self, species_id: Str, day: Str, from: Actor? = none) {
  @client.send(Server.tanks.add_arrival(species_id, from?.id, date(day)))
}

// Returns the new offer's id.
pub fn Actor.offer(self, species_id: Str, bags: BagCount) -> Text {
  @client.send(Server.swap.make_offer(species_id, bags, ""))
}

pub fn Actor.swaps(self) -> SwapTable { @client.send(Server.offer_cards.all()) }

// A member's request for a bag.
pub data Slip { offer_id: Text, number: Int }

pub fn Actor.ask(self, offer_id: Str) -> Slip {
  Slip { offer_id, number: @client.send(Server.swap.ask(offer_id)) }
}

pub fn Actor.cancel(self, slip: Slip) {
  @client.send(Server.swap.cancel(slip.offer_id, slip.number))
}

pub fn Actor.turn_down(self, slip: Slip) {
  @client.send(Server.swap.turn_down(slip.offer_id, slip.number))
}

pub fn Actor.hand_over(self, slip: Slip) {
  @client.send(Server.swap.hand_over(slip.offer_id, slip.number))
}

pub fn Actor.confirm(self, slip: Slip) {
  @client.send(Server.swap.confirm(slip.offer_id, slip.number))
}

pub fn Actor.deny(self, slip: Slip) { @client.send(Server.swap.deny(slip.offer_id, slip.number)) }

pub fn Actor.stock_of(self, species_id: Str) -> List<Entry> {
  @client.send(Server.lines.one(species_id)).my_arrivals
}

// The first keeper.
pub fn first_keeper() -> Actor {
  client = signed_in("keeper")
  Actor { id: client.send(Server.account.me()).id, client }
}

// ## Steps that can close an offer
// The actor agrees to whatever they're asked.

pub fn Actor.preview(self, species_id: Str, retreat: Retreat) -> Closing? {
  @client.send(Server.closing.preview(species_id, retreat))
}

pub fn Actor.stop_keeping(self, species_id: Str) {
  @client.send(Server.tanks.set_stopped(species_id, true, @preview(species_id, :stop)))
}

pub fn Actor.remove_entry(self, species_id: Str, entry: Entry) {
  agreed_closing = @preview(species_id, :take_back(:entry(entry)))
  @client.send(Server.tanks.remove_arrival(species_id, entry, agreed_closing))
}

pub fn Actor.delete(self, id: Str) {
  agreed_closing = @preview(@card(id).listed.id, :take_back(:brood(id)))
  @client.send(Server.nursery.delete(@sees(id), agreed_closing))
}

pub fn Actor.correct(self, id: Str, species_id: Str) {
  was = @client.send(Server.nursery.entry_to_correct(id))
  agreed_closing = @preview(@card(id).listed.id, :take_back(:brood(id)))
  _ = @client.send(
    Server.nursery.correct(id, Edit.of(was, SpawningForm { ..was, species_id }), agreed_closing)
  )
}
