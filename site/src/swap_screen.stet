// The swap table, which has every open offer.
import icons { Icon }
import ../../src/offer_cards
import ./layout { Shell }
import ./offer_form { OfferDialog }
import ./offer_parts { OfferList }

view SwapScreen() at "/swap" in Shell {
  live swaps = await Server.offer_cards.all()
  var is_offering = false

  <title>"Swap"</title>
  <header>
    <hgroup>
      <h1>"Swap table"</h1>
      <p>"Find your fry a second home. If they breed there, you earn a bonus."</p>
    </hgroup>
    if not @swaps.to_offer.is_empty() {
      <button class="primary" on.click={@is_offering = true}>
        <Icon name={icons.plus}/>"Offer some fish"
      </button>
    }
  </header>
  if @is_offering {
    <OfferDialog choices={@swaps.to_offer} on.close={@is_offering = false}/>
  }
  if @swaps.offers.is_empty() {
    <p class="empty">"Nothing is on offer just now. You can offer any species that you keep."</p>
  } else {
    <OfferList cards={@swaps.offers}/>
  }
}
