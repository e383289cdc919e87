// The buttons that act on a brood. The server says which ones this member is allowed.
import calls
import icons { Icon }
import router
import widgets/dialog
import widgets/toasts
import ../../src/awards
import ../../src/brood_cards { BroodCard, Vouch }
import ../../src/nursery
import ./brood_parts
import ./closing_question { Question, ask_first }
import ./layout { Field }

const delete_question = Question {
  title: "Delete this brood?",
  accept: "Delete it",
  lead: "It will be as if you had never logged it.",
  is_always_asked: true,
}

pub view BreederActions(card: BroodCard) {
  live decision = calls.deciding_on(card.facts)

  fn delete() {
    await ask_first(card.listed.id, :take_back(:brood(card.id)), delete_question, closing => {
      await Server.nursery.delete(@decision.seen, closing)
      router.replace("/nursery")
    })
  }

  if card.allowed.has(:count) { <CountForm card={card}/> }
  <div class="row">
    if card.allowed.has(:correct) {
      <a class="button" href="/nursery/{card.id}/correct">"Correct"</a>
    }
    if card.allowed.has(:mark_lost) {
      <button
        on.click={
          if await dialog.confirm(
            "Did none of the fry make it?",
            detail: "The brood stays on record, but can't score.",
            accept: "Mark as lost",
          ) {
            await Server.nursery.mark_lost(@decision.seen)
          }
        }
      >
        "The fry didn't make it"
      </button>
    }
    if card.allowed.has(:delete) {
      <button class="ghost" on.click={await delete()}>"Delete"</button>
    }
  </div>
}

pub view CountForm(card: BroodCard) {
  live decision = calls.deciding_on(card.facts)

  <form
    class="row count"
    on.submit={
      await Server.nursery.count(@decision.seen, form)
      toasts.show("Your count is saved.", kind: :success)
    }
  >
    <div>
      <input
        name="fry"
        inputmode="numeric"
        aria-label="Fry alive"
        placeholder="Fry alive"
        required
      />
    </div>
    <button class.primary={card.facts.fry is none}>
      if card.facts.fry is none { "Save count" } else { "Recount" }
    </button>
  </form>
}

pub view VouchButton(card: BroodCard) {
  live decision = calls.deciding_on(card.facts)
  live title = brood_parts.title_of(card)

  <button
    class="primary"
    aria-label="Vouch for {@title}"
    on.click={
      detail = "{@title}. Your name goes on its record, and only the keeper can undo that."
      if await dialog.confirm(
        "Have you seen these fry?",
        detail: detail,
        accept: "I've seen them",
      ) {
        await Server.awards.vouch(@decision.seen)
        toasts.show("Thank you. {card.breeder.name}'s points are on the board.", kind: :success)
      }
    }
  >
    <Icon name={icons.badge_check}/>"Vouch"
  </button>
}

pub view AddSupplierButton(card: BroodCard) {
  var is_asking = false

  <button on.click={@is_asking = true}><Icon name={icons.user_plus}/>"Add the supplier"</button>
  if @is_asking and card.vouch is some(vouch) {
    <SupplierDialog card={card} vouch={vouch} on.close={@is_asking = false}/>
  }
}

view SupplierDialog(card: BroodCard, vouch: Vouch, on.close) {
  live decision = calls.deciding_on(card.facts)
  live choices = Server.awards.possible_suppliers(card.id)
  var supplier_id: Text? = none
  live chosen = @choices?.first_where(member => member.id == @supplier_id)

  <dialog.AlertDialog aria-label="Add the supplier" on.close={on.close()}>
    <form on.submit={await Server.awards.add_supplier(@decision.seen, @supplier_id)}>
      <h2>"Add the supplier"</h2>
      <div>
        <label>
          "Whose stock were the parents?"
          <select name="supplier_id" value={edit @supplier_id} aria-describedby="barred" autofocus>
            <option value="">"Choose a member"</option>
            for member in @choices else [] { <option value={member.id}>{member.name}</option> }
          </select>
        </label>
        <small id="barred" class="muted">
          "It can't be {card.breeder.name}, who bred them, or {vouch.voucher.name}, who vouched."
        </small>
      </div>
      <p aria-live="polite">
        <strong>"A bonus of {vouch.bonus} for {@chosen?.name else "the supplier"}"</strong>
        ", in the standings for {vouch.day.year}. A supplier can't be changed or removed afterward."
      </p>
      <footer>
        <button type="button" on.click={on.close()}>"Cancel"</button>
        <button class="primary">"Save"</button>
      </footer>
    </form>
  </dialog.AlertDialog>
}

pub view StrikeButton(card: BroodCard) {
  live decision = calls.deciding_on(card.facts)
  var is_asking = false

  <button on.click={@is_asking = true}><Icon name={icons.strikethrough}/>"Strike out"</button>
  if @is_asking {
    <dialog.AlertDialog aria-label="Strike out this brood?" on.close={@is_asking = false}>
      <form on.submit={await Server.awards.strike(@decision.seen, form)}>
        <h2>"Strike out this brood?"</h2>
        <p>
          "It gave {brood_parts.earnings_of(card)}. A strike takes that back, and can't be undone."
        </p>
        <Field label="Reason, which every member can read" name="reason" required autofocus/>
        <footer>
          <button type="button" on.click={@is_asking = false}>"Cancel"</button>
          <button class="danger">"Strike it out"</button>
        </footer>
      </form>
    </dialog.AlertDialog>
  }
}
