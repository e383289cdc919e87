// The pieces that show a brood wherever it's listed.
import locale
import time { Date }
import ../../share/club
import ../../share/statuses { Status }
import ../../src/brood_cards { BroodCard }
import ./fish { Fish }

pub view StatusBadge(status: Status) { <span class="badge {status.tone}">{status.label}</span> }

// `children` is whatever the screen adds below the brood's details, such as a button.
pub view BroodTile(card: BroodCard, children: view()) {
  <li class="tile card brood">
    <div class="water"><Fry card={card}/></div>
    <div>
      <a href="/broods/{card.id}"><strong>{card.listed.species.name}</strong></a>
      <small class="muted">"Hatched {locale.date(card.facts.spawning.hatched_on)}"</small>
      <small class="muted">"From {stock_of(card)}"</small>
      children()
    </div>
  </li>
}

// Three little fish, which grow until they're old enough to score.
pub view Fry(card: BroodCard) {
  live grown = card.days_old.clamp(0, club.qualifying_days) * 50 / club.qualifying_days

  <div class="fry" class.faded={card.status is :lost | :struck}>
    for i in 0..3 key i {
      <Fish look={card.listed.species.look} style.scale="{50 + @grown}%"/>
    }
  </div>
}

pub view Growth(card: BroodCard) {
  <div class="growth">
    <progress aria-label="Age" max={club.qualifying_days} value={card.days_old}></progress>
    <small>
      "Day {card.days_old} of {club.qualifying_days} · count on {counting_day(card.facts.spawning.hatched_on)}"
    </small>
  </div>
}

pub fn title_of(card: BroodCard) -> Text {
  "{card.listed.species.name}, bred by {card.breeder.name}"
}

pub fn stock_of(card: BroodCard) -> Text {
  if card.supplier is some(supplier) { "{supplier.name}'s stock" } else { "own or shop stock" }
}

pub fn earnings_of(card: BroodCard) -> Text {
  vouch = card.vouch else return "no points"
  points = "{vouch.points} points to {card.breeder.name}"
  supplier = card.supplier else return points
  "{points}, and a bonus of {vouch.bonus} to {supplier.name}"
}

// The day when fry become old enough to score.
pub fn counting_day(hatched_on: Date) -> Text {
  locale.date(hatched_on.plus_days(club.qualifying_days) else return "")
}
