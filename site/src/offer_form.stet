// The dialog in which a member offers some bags of fish.
import widgets/dialog
import widgets/toasts
import ../../src/catalog { ListedSpecies }
import ../../src/swap
import ./layout { Field }

pub view OfferDialog(choices: [ListedSpecies], on.close) {
  <dialog.Dialog aria-label="Your offer" on.close={on.close()}>
    <form
      on.submit={
        _ = await Server.swap.make_offer(form)
        toasts.show("Your offer is on the swap table.", kind: :success)
        await on.close()
      }
    >
      <h2>"Offer some fish"</h2>
      <label>
        "Which species?"
        <select name="species_id">
          for listed in choices { <option value={listed.id}>{listed.species.name}</option> }
        </select>
      </label>
      <Field label="How many bags?" name="bags" inputmode="numeric" required/>
      <div>
        <label>
          "Note, if you like"
          <textarea
            name="note"
            rows="3"
            placeholder="What's in a bag, and where to collect it"
          ></textarea>
        </label>
      </div>
      <p class="muted">"The offer closes for good if you stop keeping the species."</p>
      <footer>
        <button type="button" on.click={on.close()}>"Cancel"</button>
        <button class="primary">"Offer them"</button>
      </footer>
    </form>
  </dialog.Dialog>
}
