// A member's own broods, grouped by what happens to them next.
import icons { Icon }
import ../../share/club
import ../../share/statuses { Status }
import ../../src/brood_cards { BroodCard }
import ./brood_actions { CountForm }
import ./brood_parts { BroodTile, Growth, StatusBadge }
import ./layout { Shell }
import ./welcome { HowItWorks }

view NurseryScreen() at "/nursery" in Shell {
  live cards = await Server.brood_cards.mine()

  <title>"My broods"</title>
  <header>
    <hgroup>
      <h1>"My broods"</h1>
      <p>
        "Log a spawning, count the fry at {club.qualifying_days} days, and have a member vouch for them."
      </p>
    </hgroup>
    <a class="button primary" href="/nursery/new"><Icon name={icons.plus}/>"Log a spawning"</a>
  </header>
  <div class="with-sidebar">
    <div class="stack shelves">
      if @cards.is_empty() {
        <p class="empty">"Nothing has hatched yet. When it does, log it here."</p>
      }
      <Shelf title="Old enough to count" cards={@cards} statuses={[:ready]}/>
      <Shelf title="Growing on" cards={@cards} statuses={[:growing]}/>
      <Shelf title="Waiting for a vouch" cards={@cards} statuses={[:waiting]}/>
      <Shelf title="Scored" cards={@cards} statuses={[:confirmed]}/>
      <Shelf title="For the record" cards={@cards} statuses={[:repeat, :lost, :struck]}/>
    </div>
    <HowItWorks/>
  </div>
}

view Shelf(title: Str, cards: [BroodCard], statuses: [Status]) {
  live shown = cards.filter(card => statuses.has(card.status))

  if not @shown.is_empty() {
    <section class="stack">
      <h2>{title}</h2>
      <ul class="tiles">
        for card in @shown {
          <BroodTile card={card}>
            match card.status {
              :growing => <Growth card={card}/>
              :ready => <CountForm card={card}/>
              else => <StatusBadge status={card.status}/>
            }
          </BroodTile>
        }
      </ul>
    </section>
  }
}
