// The broods that have been counted, and are waiting for someone to vouch for them.
import ../../src/account
import ../../src/brood_cards { BroodCard }
import ./brood_actions { VouchButton }
import ./brood_parts { BroodTile }
import ./layout { Shell }

view VouchScreen() at "/vouch" in Shell {
  live me = await Server.account.me()
  live cards = await Server.brood_cards.waiting()
  live for_me = @cards.filter(card => card.allowed.has(:vouch))
  live for_others = @cards.filter(card => not card.allowed.has(:vouch))

  <title>"Vouch"</title>
  <header>
    <hgroup>
      <h1>"Vouch for a brood"</h1>
      <p>"Have you seen these fry for yourself? Your word puts the points on the board."</p>
    </hgroup>
  </header>
  if @for_me.is_empty() {
    <p class="empty">"No brood needs your word just now."</p>
  } else {
    <ul class="tiles">
      for card in @for_me {
        <BroodTile card={card}><Headcount card={card}/><VouchButton card={card}/></BroodTile>
      }
    </ul>
  }
  if not @for_others.is_empty() {
    <section>
      <h2>"Waiting for someone else"</h2>
      <ul class="tiles">
        for card in @for_others {
          <BroodTile card={card}>
            <Headcount card={card}/>
            <span class="badge">
              if card.breeder.id == @me.id {
                "Your own brood"
              } else {
                "This would earn you a bonus"
              }
            </span>
          </BroodTile>
        }
      </ul>
    </section>
  }
}

view Headcount(card: BroodCard) {
  fry = card.facts.fry else return

  <p>"{card.breeder.name} has {fry.with_commas()} fry, {card.days_old} days old"</p>
}
