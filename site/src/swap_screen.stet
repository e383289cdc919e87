// The swap table, which has every open offer.
import icons { Icon }
import locale
import ../../src/offer_cards { Errand, NoticeCard }
import ../../src/swap
import ./layout { Shell }
import ./offer_form { OfferDialog }
import ./offer_parts { Bag, OfferList, RequestButtons }

view SwapScreen() at "/swap" in Shell {
  live swaps = await Server.offer_cards.all()
  var is_offering = false

  <title>"Swap"</title>
  <header>
    <hgroup>
      <h1>"Swap table"</h1>
      <p>"Find your fry a second home. If they score there, you earn a bonus."</p>
    </hgroup>
    if not @swaps.to_offer.is_empty() {
      <button class="primary" on.click={@is_offering = true}>
        <Icon name={icons.plus}/>"Offer some fish"
      </button>
    }
  </header>
  if @is_offering {
    <OfferDialog choices={@swaps.to_offer} on.close={@is_offering = false}/>
  }
  for notice in @swaps.notices key (notice.offer_id, notice.number) { <Notice notice={notice}/> }
  if not @swaps.errands.is_empty() {
    <section>
      <h2>"Waiting for you"</h2>
      <ul class="tiles">
        for errand in @swaps.errands key (errand.offer_id, errand.request.number) {
          <ErrandTile errand={errand}/>
        }
      </ul>
    </section>
  }
  <section>
    <h2>"On offer"</h2>
    if @swaps.offers.is_empty() {
      <p class="empty">"Nothing is on offer just now. You can offer any species that you keep."</p>
    } else {
      <OfferList cards={@swaps.offers}/>
    }
  </section>
}

view ErrandTile(errand: Errand) {
  live title = "{errand.listed.species.name} from {errand.giver.name}"

  <li class="tile card errand">
    <div class="water"><Bag look={errand.listed.species.look}/></div>
    <div>
      <a href="/species/{errand.listed.id}"><strong>{errand.listed.species.name}</strong></a>
      <p>
        if errand.request.turn is :handed_over(day) {
          "{errand.giver.name} handed you a bag on {locale.date(day)}."
        } else {
          "A bag is reserved for {errand.request.asker.name}."
        }
      </p>
      <RequestButtons offer_id={errand.offer_id} title={@title} request={errand.request}/>
    </div>
  </li>
}

view Notice(notice: NoticeCard) {
  live title = "{notice.listed.species.name} from {notice.giver.name}"

  <div class="alert notice">
    <p><strong>"Your request for {@title} has ended. "</strong>{reason_for(notice)}</p>
    <button
      class="small end"
      aria-label="Dismiss the notice about {@title}"
      on.click={await Server.swap.dismiss(notice.offer_id, notice.number)}
    >
      "Dismiss"
    </button>
  </div>
}

fn reason_for(notice: NoticeCard) -> Text {
  match notice.ending {
    :turned_down => "{notice.giver.name} turned it down."
    :withdrawn => "{notice.giver.name} withdrew the offer."
    :all_gone => "All the bags have gone."
    :no_longer_kept => "The offer closed when {notice.giver.name} stopped keeping the species."
    :giver_left => "The offer closed when {notice.giver.name} left the club."
    :asker_left => "Your account was disabled."
  }
}
