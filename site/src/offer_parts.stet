// The pieces that show offers, wherever they're listed.
import avatar { Avatar }
import icons { Icon }
import router
import widgets/dialog
import widgets/toasts
import ../../share/looks { Look }
import ../../src/offer_cards { OfferCard, RequestCard }
import ../../src/swap
import ./fish { FishShapes }

pub view OfferList(cards: [OfferCard]) {
  <ul class="tiles offers">
    for card in cards { <OfferTile card={card}/> }
  </ul>
}

view OfferTile(card: OfferCard) {
  live title = "{card.listed.species.name} from {card.giver.name}"

  <li
    id="offer-{card.id}"
    class="card offer"
    class.last-tank={card.is_last_tank}
    class.sought={router.fragment() == "offer-{card.id}"}
  >
    <div class="water">
      <Bag look={card.listed.species.look}/>
      <div>
        <a href="/species/{card.listed.id}"><strong>{card.listed.species.name}</strong></a>
        <small>"From {card.giver.name}"</small>
        <span class="badges">
          <span class="badge" class.success={card.free_bags > 0}>
            "{card.free_bags} of {card.bags.with_noun("bag", "bags")} free"
          </span>
          if card.is_last_tank {
            <span class="badge warning"><Icon name={icons.triangle_alert}/>"Down to one tank"</span>
          }
        </span>
      </div>
    </div>
    if not card.note.is_blank() { <q>{card.note}</q> }
    if card.requests.is_empty() {
      <small class="muted">"Nobody has asked yet."</small>
    } else {
      <ol class="askers">
        for request in card.requests {
          <Asker offer_id={card.id} title={@title} request={request}/>
        }
      </ol>
    }
    if card.allowed.has(:ask) {
      <button
        class.primary={card.free_bags > 0}
        aria-label="{if card.free_bags > 0 { "Ask for a bag of" } else { "Join the queue for" }} {@title}"
        on.click={_ = await Server.swap.ask(card.id)}
      >
        if card.free_bags > 0 { "Ask for a bag" } else { "Join the queue" }
      </button>
    }
    if card.allowed.has(:withdraw) {
      <button aria-label="Withdraw the offer of {@title}" on.click={await withdraw(card.id)}>
        "Withdraw the offer"
      </button>
    }
  </li>
}

view Asker(offer_id: Str, title: Str, request: RequestCard) {
  <li>
    <Avatar name={request.asker.name}/>
    <div class="asker">
      <span>{request.asker.name}</span>
      match request.turn {
        :queued(place) => <span class="badge">"No. {place} in the queue"</span>
        :reserved => <span class="badge primary">"Reserved"</span>
        :handed_over(_) => <span class="badge hue-2">"Handed over"</span>
        :received => <span class="badge success">"Received"</span>
      }
    </div>
    <RequestButtons offer_id={offer_id} title={title} request={request}/>
  </li>
}

// `title` names the fish and their giver.
pub view RequestButtons(offer_id: Str, title: Str, request: RequestCard) {
  <div class="row steps">
    if request.allowed.has(:hand_over) {
      <button
        class="small primary"
        aria-label="Handed over to {request.asker.name}: {title}"
        on.click={await Server.swap.hand_over(offer_id, request.number)}
      >
        "Handed over"
      </button>
    }
    if request.allowed.has(:answer) {
      <button
        class="small primary"
        aria-label="Got them: {title}"
        on.click={await confirm(offer_id, request)}
      >
        "Got them"
      </button>
      <button
        class="small"
        aria-label="Didn't get them: {title}"
        on.click={await deny(offer_id, request)}
      >
        "Didn't get them"
      </button>
    }
    if request.allowed.has(:cancel) {
      <button
        class="small"
        aria-label="Cancel your request for {title}"
        on.click={await Server.swap.cancel(offer_id, request.number)}
      >
        "Cancel"
      </button>
    }
    if request.allowed.has(:turn_down) {
      <button
        class="small"
        aria-label="Turn down {request.asker.name} for {title}"
        on.click={await turn_down(offer_id, request)}
      >
        "Turn down"
      </button>
    }
  </div>
}

fn confirm(offer_id: Text, request: RequestCard) {
  await Server.swap.confirm(offer_id, request.number)
  toasts.show("They're in your tanks now.", kind: :success)
}

fn deny(offer_id: Text, request: RequestCard) {
  if await dialog.confirm(
    "Did the fish never reach you?",
    detail: "Your request ends, and the bag can go to someone else.",
    accept: "End my request",
  ) {
    await Server.swap.deny(offer_id, request.number)
  }
}

fn turn_down(offer_id: Text, request: RequestCard) {
  if await dialog.confirm(
    "Turn {request.asker.name} down?",
    detail: "They lose their place, and will see that you turned them down.",
    accept: "Turn them down",
  ) {
    await Server.swap.turn_down(offer_id, request.number)
  }
}

fn withdraw(offer_id: Text) {
  if await dialog.confirm(
    "Withdraw this offer?",
    detail: "It closes for good, and the reserved and queued requests end. Hand-overs can still be answered.",
    accept: "Withdraw it",
    is_destructive: true,
  ) {
    await Server.swap.withdraw(offer_id)
  }
}

// A fish in a knotted bag of water.
pub view Bag(look: Look) {
  <svg class="bag" viewBox="0 0 80 88" aria-hidden="true">
    <path
      class="film"
      d="M36 18L28 4Q40 8 52 4L44 18Q76 34 76 66Q76 85 40 85Q4 85 4 66Q4 34 36 18Z"
    />
    <path class="fill" d="M13 40Q26 35 40 40T67 40Q74 52 74 66Q74 83 40 83Q6 83 6 66Q6 52 13 40Z"/>
    <rect x="33" y="15" width="14" height="5" rx="2.5" fill={look.fins.paint}/>
    <g transform="translate(11 43) scale(0.58)"><FishShapes look={look}/></g>
  </svg>
}
