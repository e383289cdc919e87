// The helpers that the tests share: the members who appear in the scenes, the steps that they take,
// what they're shown, and boards for tests that need no server.
import calls { Edit, Seen }
import test_tabs { BrowserTab, css }
import time { Date }
import server/saved_state
import server/scenarios {
  Checkpoint, TestClient, anonymous, as_user, becomes_true, checkpoint, last_as_reply,
}
import ./account
import ./awards
import ./brood_cards { BroodCard, Facts }
import ./closing { Closing, Retreat }
import ./lines
import ./nursery { SpawningForm }
import ./offer { BagCount }
import ./offer_cards { SwapTable }
import ./people
import ./profile { Profile }
import ./reset
import ./roles { Role }
import ./standard_species
import ./standings
import ./state { State }
import ./swap
import ./tank { Entry, MemberId, SpeciesId, TankKey }
import ./tanks

// ## Members

pub data Actor { client: TestClient, id: Text }

// Someone whom the keeper has invited, and who has accepted.
pub fn actor(name: Str, role: Role = :member) -> Actor {
  (keeper, since) = (signed_in("keeper"), checkpoint())
  keeper.send(Server.people.invite(name, "{name}@example.com", role))
  anonymous().send(Server.reset.set_password(mailed_code(name, since), "a-password"))
  Actor { client: signed_in(name), id: id_of(keeper, name) }
}

// Someone who already has an account, in a new session.
pub fn returning(name: Str) -> Actor {
  client = signed_in(name)
  Actor { id: client.send(Server.account.me()).id, client }
}

pub fn first_keeper() -> Actor { returning("keeper") }

// Bo has one entry of discus, from outside the club.
pub fn club() -> (Actor, Actor, Actor, Actor) {
  (ann, bo, cy, di) = (actor("ann"), actor("bo"), actor("cy"), actor("di"))
  bo.enter_stock("discus", "2025-01-10")
  (ann, bo, cy, di)
}

pub fn joined(name: Str) -> TestClient { actor(name).client }

// Returns the code in the newest mail to them, which starts with that or with a link that ends in
// it.
pub fn mailed_code(name: Str, since: Checkpoint) -> Text {
  to_them: Text = "MAIL {name}@example.com"
  expect becomes_true(20s, () => not since.outgoing_calls(to_them).is_empty())
  line = copy last_as_reply(since.outgoing_calls(to_them)).body.lines()[0]
  Text(line.cut('#').1 else line)
}

// The settings in `play` add a keeper, who is `signed_in("keeper")`.
pub fn signed_in(name: Str) -> TestClient {
  signing_in = Server.account.sign_in("{name}@example.com", "a-password")
  as_user(name).with_login(anonymous().post_call(signing_in))
}

pub fn sign_in_by_form(tab: BrowserTab, name: Str, password: Str) {
  tab.type("Email", "{name}@example.com")
  tab.type("Password", password)
  tab.click("Sign in")
}

pub fn id_of(keeper: TestClient, name: Str) -> Text {
  everyone = keeper.send(Server.people.list())
  copy (everyone.first_where(it => it.email == "{name}@example.com") else panic("not listed")).id
}

// The first keeper disables or enables their account.
pub fn Actor.leave(self) {
  signed_in("keeper").send(Server.people.set_disabled(@id, true))
}

pub fn Actor.rejoin(self) {
  signed_in("keeper").send(Server.people.set_disabled(@id, false))
}

// ## Days

// The day on which every scene starts.
pub const march_1 = Date { year: 2027, month: 3, day: 1 }

// Takes a day such as "2025-01-10".
pub fn date(day: Str) -> Date { Date.parse(day) else panic("that isn't a date") }

pub fn Actor.days_ago(self, days: Int) -> Date {
  @client.send(Server.account.me()).today.plus_days(-days) else never
}

// ## Broods

// `from` is the supplier's id, here and below. Returns the new brood's id.
pub fn Actor.log(self, species_id: Str, from: Text? = none, days_old: Int = 60) -> Text {
  typed = SpawningForm { species_id, supplier_id: from, hatched_on: @days_ago(days_old) }
  @client.send(Server.nursery.log(typed))
}

pub fn Actor.card(self, id: Str) -> BroodCard { @client.send(Server.brood_cards.one(id)) }
pub fn Actor.sees(self, id: Str) -> Seen<Facts> { Seen.of(@card(id).facts) }

// Logs a brood that's old enough, and counts twelve fry in it.
pub fn Actor.raise(self, species_id: Str, from: Text? = none, days_old: Int = 60) -> Text {
  id = @log(species_id, from, days_old)
  @client.send(Server.nursery.count(@sees(id), 12))
  id
}

pub fn Actor.mark_lost(self, id: Str) { @client.send(Server.nursery.mark_lost(@sees(id))) }

pub fn Actor.vouch(self, id: Str) { @client.send(Server.awards.vouch(@sees(id))) }

pub fn Actor.strike(self, id: Str) {
  @client.send(Server.awards.strike(@sees(id), "They're hybrids."))
}

pub fn Actor.add_supplier(self, id: Str, supplier_id: Text?) {
  @client.send(Server.awards.add_supplier(@sees(id), supplier_id))
}

// A member's points and bonus, as this actor is shown them.
pub fn Actor.total_of(self, member_id: Str) -> Int {
  @client.send(Server.standings.score_sheet(member_id)).standing.total
}

// ## Stock and swaps

// With no `from`, the stock is from outside the club.
pub fn Actor.enter_stock(self, species_id: Str, day: Str, from: Text? = none) {
  @client.send(Server.tanks.add_arrival(species_id, from, date(day)))
}

pub fn Actor.still_keep(self, species_id: Str) {
  @client.send(Server.tanks.set_stopped(species_id, false))
}

pub fn Actor.stock_of(self, species_id: Str) -> List<Entry> {
  @client.send(Server.lines.one(species_id)).my_arrivals
}

// Returns the new offer's id.
pub fn Actor.offer(self, species_id: Str, bags: BagCount) -> Text {
  @client.send(Server.swap.make_offer(species_id, bags, ""))
}

pub fn Actor.swaps(self) -> SwapTable { @client.send(Server.offer_cards.all()) }

// A member's request for a bag.
pub data Slip { offer_id: Text, number: Int }

pub fn Actor.ask(self, offer_id: Str) -> Slip {
  Slip { offer_id, number: @client.send(Server.swap.ask(offer_id)) }
}

pub fn Actor.cancel(self, slip: Slip) {
  @client.send(Server.swap.cancel(slip.offer_id, slip.number))
}

pub fn Actor.turn_down(self, slip: Slip) {
  @client.send(Server.swap.turn_down(slip.offer_id, slip.number))
}

pub fn Actor.hand_over(self, slip: Slip) {
  @client.send(Server.swap.hand_over(slip.offer_id, slip.number))
}

pub fn Actor.confirm(self, slip: Slip) {
  @client.send(Server.swap.confirm(slip.offer_id, slip.number))
}

pub fn Actor.deny(self, slip: Slip) { @client.send(Server.swap.deny(slip.offer_id, slip.number)) }

// ## Steps that can close an offer
// The actor agrees to whatever they're asked.

pub fn Actor.preview(self, species_id: Str, retreat: Retreat) -> Closing? {
  @client.send(Server.closing.preview(species_id, retreat))
}

pub fn Actor.stop_keeping(self, species_id: Str) {
  @client.send(Server.tanks.set_stopped(species_id, true, @preview(species_id, :stop)))
}

pub fn Actor.remove_entry(self, species_id: Str, entry: Entry) {
  agreed_closing = @preview(species_id, :take_back(:entry(entry)))
  @client.send(Server.tanks.remove_arrival(species_id, entry, agreed_closing))
}

pub fn Actor.delete(self, id: Str) {
  agreed_closing = @preview(@card(id).listed.id, :take_back(:brood(id)))
  @client.send(Server.nursery.delete(@sees(id), agreed_closing))
}

pub fn Actor.correct(self, id: Str, species_id: Str) {
  was = @client.send(Server.nursery.entry_to_correct(id))
  agreed_closing = @preview(@card(id).listed.id, :take_back(:brood(id)))
  _ = @client.send(
    Server.nursery.correct(id, Edit.of(was, SpawningForm { ..was, species_id }), agreed_closing)
  )
}

// ## What members are shown

pub fn who_keeps(asker: Actor, species_id: Str) -> List<Text> {
  asker.client.send(Server.lines.one(species_id)).kept_by.map(member => Text(member.name))
}

// Each tank on the map, written after those that it hangs from.
pub fn map_of(asker: Actor, species_id: Str) -> List<Text> {
  var paths = List<Text>()
  for tank in asker.client.send(Server.lines.one(species_id)).tanks {
    above = tank.parent.map(parent => "{paths[parent]} > ") else ""
    dated = tank.day.map(day => " {day.year}") else ""
    paths.push("{above}{tank.member.name}{dated}")
  }

  paths
}

// Each lane's place, name, total, and its points for breeding and for supplying.
pub fn lanes(tab: BrowserTab) -> List<Text> {
  parts = tab.texts(css(".lane .place, .lane .name, .lane .total, .lane .split-points span"))
  parts.chunks(5).map(lane => lane.join(" | "))
}

// Who has asked, as a newly opened Swap screen lists them.
pub fn askers(reader: Actor) -> Text { shown(reader, ".asker") }

pub fn notices(reader: Actor) -> Text { shown(reader, ".notice p") }

// What a newly opened screen has in each place that the selector finds.
pub fn shown(reader: Actor, selector: Str, address: Str = "/swap") -> Text {
  tab = reader.client.open_tab(address)
  texts = tab.texts(css(selector)).join(", ")
  tab.close()
  texts
}

// ## Boards with no server

// It has the standard species, and members whose names are their ids.
pub fn blank_board(ids: [Str] = ["ann", "bo", "cy", "di", "keeper"]) -> State {
  var db = State {}
  standard_species.add_all(edit db)
  for id in ids { db.profiles.put(id, Profile { name: id }) }
  db
}

pub fn tank_of(member_id: Str, species_id: Str) -> TankKey {
  (SpeciesId(species_id), MemberId(member_id))
}

// Returns the name of the rule that stops `user_id` from making this edit, or "" if none does.
pub fn broken_by(user_id: Str, before: State, make_edit: fn(edit State)) -> Text {
  role: Role = if user_id == "keeper" { :keeper } else { :member }
  var after = copy before, tx = saved_state.fake_tx(user_id, march_1.start_of_day(), role.rank())
  make_edit(edit after)
  saved_state.run_rules(before, after, edit tx)
  if tx.broken_rule is some(rule) { "{rule.text()}" } else { "" }
}
