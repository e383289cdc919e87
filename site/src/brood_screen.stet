// One brood: its story so far, and whatever this member may do with it.
import locale
import time { Date }
import ../../src/brood_cards { BroodCard }
import ./brood_actions { AddSupplierButton, BreederActions, StrikeButton, VouchButton }
import ./brood_parts { Fry, Growth, StatusBadge }
import ./layout { Shell }

view BroodScreen(id: Text) at "/broods/{id}" in Shell {
  live card = await Server.brood_cards.one(id)

  <title>{brood_parts.title_of(@card)}</title>
  <header>
    <hgroup>
      <h1>{brood_parts.title_of(@card)}</h1>
      <p><a href="/species/{@card.listed.id}"><i>{@card.listed.species.latin_name}</i></a></p>
    </hgroup>
  </header>
  <div class="columns">
    <div class="water portrait"><Fry card={@card}/></div>
    <div class="stack wide">
      <div><StatusBadge status={@card.status}/></div>
      <Story card={@card}/>
      match @card.status {
        :growing => <Growth card={@card}/>
        :waiting => <p class="muted">
          "Any member but the breeder and the supplier can vouch for it."
        </p>
        :repeat => <p class="muted">
          "Its breeder has already scored this species, so it's just for the record."
        </p>
        else => {}
      }
      if @card.allowed.has(:vouch) { <div><VouchButton card={@card}/></div> }
      <div class="row">
        if @card.allowed.has(:add_supplier) { <AddSupplierButton card={@card}/> }
        if @card.allowed.has(:strike) { <StrikeButton card={@card}/> }
      </div>
      <BreederActions card={@card}/>
    </div>
  </div>
}

view Story(card: BroodCard) {
  <ol class="story">
    <Chapter day={card.facts.spawning.hatched_on}>
      <p>"Hatched from {brood_parts.stock_of(card)}"</p>
    </Chapter>
    <Chapter day={card.logged_on}>
      <p>"Logged by {card.breeder.name}"</p>
      if not card.facts.spawning.note.is_blank() { <q>{card.facts.spawning.note}</q> }
    </Chapter>
    if card.facts.fry is some(fry) {
      <li><p>"{fry.with_commas()} fry counted"</p></li>
    }
    if card.vouch is some(vouch) {
      <Chapter day={vouch.day}>
        <p>"Vouched for by {vouch.voucher.name}"</p>
        <strong class.crossed-out={card.status is :struck}>{brood_parts.earnings_of(card)}</strong>
      </Chapter>
    }
    if card.supplier_added is some(added) and card.supplier is some(supplier) {
      <Chapter day={added.day}>
        <p>"{added.keeper.name} added {supplier.name} as the supplier"</p>
      </Chapter>
    }
    if card.strike is some(strike) {
      <Chapter day={strike.day}>
        <p>"Struck out by {strike.keeper.name}"</p><q>{strike.reason}</q>
      </Chapter>
    }
  </ol>
}

view Chapter(day: Date, children: view()) {
  <li>children() <small class="muted">{locale.date(day)}</small></li>
}
