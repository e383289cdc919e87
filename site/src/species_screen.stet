// One species: how its line has traveled between members' tanks, and who still keeps it.
import icons { Icon }
import locale
import ../../src/account { Member }
import ../../src/lines { MapTankCard }
import ../../src/offer_cards { SpeciesOffers }
import ./fish { Fish }
import ./layout { Shell }
import ./line_map { LineMap }
import ./offer_form { OfferDialog }
import ./offer_parts { OfferList }
import ./species_form { EditSpeciesDialog }
import ./tank_panel { TankPanel }

view SpeciesScreen(id: Text) at "/species/{id}" in Shell {
  live me = await Server.account.me()
  live others = await Server.account.others()
  live line = await Server.lines.one(id)
  live swaps = await Server.offer_cards.of_species(id)
  live species = @line.listed.species
  var is_editing = false
  var is_offering = false

  <title>{@species.name}</title>
  <header class="water banner">
    <Fish look={@species.look}/>
    <hgroup>
      <h1>{@species.name}</h1>
      <p><i>{@species.latin_name}</i></p>
      <p>
        "{@species.grade.label} · {@species.grade.points} points, and {@species.grade.bonus} for the supplier"
      </p>
    </hgroup>
    if @me.is_keeper {
      <button on.click={@is_editing = true}><Icon name={icons.pencil}/>"Edit"</button>
    }
    <a class="button primary" href="/nursery/new?species={id}">
      <Icon name={icons.plus}/>"Log a spawning"
    </a>
  </header>
  if @is_editing {
    <EditSpeciesDialog listed={@line.listed} on.close={@is_editing = false}/>
  }
  if @is_offering {
    <OfferDialog choices={[@line.listed]} on.close={@is_offering = false}/>
  }
  if not @line.tanks.is_empty() {
    <Warning kept_by={@line.kept_by} swaps={@swaps} on.offer={@is_offering = true}/>
  }
  <div class="with-sidebar">
    <div class="card stack">
      <h2>"How this line has traveled"</h2>
      if @line.tanks.is_empty() {
        <p class="empty">
          "Nobody in the club has had this species yet. You could start its line."
        </p>
      } else {
        <LineMap tanks={@line.tanks} look={@species.look}/>
        <small class="muted">
          "Arrows follow the fish, which had reached each tank by its date. A star marks a member who has scored them. Drag a wide map to see the rest."
        </small>
      }
    </div>
    <aside class="stack">
      <TankPanel line={@line} others={@others} today={@me.today}/>
      <Offers swaps={@swaps} on.offer={@is_offering = true}/>
      if not @line.tanks.is_empty() { <Journey tanks={@line.tanks}/> }
    </aside>
  </div>
}

view Warning(kept_by: [Member], swaps: SpeciesOffers, on.offer) {
  match kept_by {
    [] => <p class="alert danger">"Nobody in the club keeps this species any more."</p>
    [last] => <p class="alert warning">
      <Icon name={icons.triangle_alert}/>
      <span>
        <strong>"Only {last.name} still keeps this species. "</strong>
        "One failed heater and the club loses it, so it needs a second home. "
        if swaps.offers is [open, ..] {
          <a href="/swap#offer-{open.id}">"See {open.giver.name}'s offer"</a>
        } else if swaps.may_offer {
          "Could you spare some? "
          <button class="link" on.click={on.offer()}>"Make an offer"</button>
        } else {
          "{last.name} hasn't any on offer yet."
        }
      </span>
    </p>
    else => <p class="alert success">
      "{kept_by.size} members keep this species: {locale.list(kept_by.map(member => member.name))}."
    </p>
  }
}

view Offers(swaps: SpeciesOffers, on.offer) {
  if swaps.may_offer or not swaps.offers.is_empty() {
    <div class="stack">
      <h2>"On offer"</h2>
      if not swaps.offers.is_empty() { <OfferList cards={swaps.offers}/> }
      if swaps.may_offer {
        <button on.click={on.offer()}><Icon name={icons.plus}/>"Offer some fish"</button>
      }
    </div>
  }
}

// The same line in words, by date.
view Journey(tanks: [MapTankCard]) {
  <div class="card stack">
    <h2>"Its journey"</h2>
    <ol class="story">
      for i, tank in tanks.sorted_by(it => it.day?.day_number() else 0) key i {
        day = tank.day else continue
        <li>
          <p>
            if tank.parent is some(parent) {
              "{tanks[parent].member.name} → {tank.member.name}"
            } else {
              "{tank.member.name} brought it in"
            }
          </p>
          <small class="muted">"By {locale.date(day)}"</small>
        </li>
      }
    </ol>
  </div>
}
