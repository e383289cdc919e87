// Where a member says whether they keep a species, and where theirs came from.
import icons { Icon }
import locale
import time { Date }
import widgets/dialog
import ../../src/account { Member }
import ../../src/lines { Line }
import ../../src/tank { Entry }
import ../../src/tanks
import ./closing_question { Question, ask_first }
import ./layout { Field }

pub view TankPanel(line: Line, others: [Member], today: Date) {
  live id = line.listed.id
  var is_adding = false

  <div class="card stack">
    <h2>"Your tanks"</h2>
    match line.my_keeping {
      :keeps => {
        <p>"You keep this species."</p>
        <button on.click={await stop_keeping(@id)}>"I no longer keep it"</button>
      }
      :stopped => {
        <p>"You used to keep this species."</p>
        <button on.click={await Server.tanks.set_stopped(@id, false)}>"I still keep it"</button>
      }
      :unknown | :left_club => <p>"Do you have some? Say so, even if they haven't bred yet."</p>
    }
    <button on.click={@is_adding = true}>
      if line.my_keeping is :unknown { "I keep this species" } else { "I've got new stock" }
    </button>
    for entry in line.my_arrivals key (entry.supplier_id else "", entry.day.day_number()) {
      source = others.first_where(it => it.id == entry.supplier_id)?.name else "outside the club"
      <div class="row entry">
        <small>"From {source}, {locale.date(entry.day)}"</small>
        <button
          class="ghost icon small end"
          aria-label="Remove the stock from {source}, {locale.date(entry.day)}"
          data-tip="Entered by mistake"
          on.click={await remove_entry(@id, entry)}
        >
          <Icon name={icons.x}/>
        </button>
      </div>
    }
  </div>
  if @is_adding {
    <EntryDialog species_id={@id} others={others} today={today} on.close={@is_adding = false}/>
  }
}

const stop_question = Question { title: "Stop keeping this species?", accept: "Close my offer" }

fn stop_keeping(species_id: Text) {
  await ask_first(species_id, :stop, stop_question, closing => {
    await Server.tanks.set_stopped(species_id, true, closing)
  })
}

const remove_question = Question {
  title: "Remove this entry?",
  accept: "Remove it",
  advice: "Entering the right stock first keeps the offer.",
}

fn remove_entry(species_id: Text, mistake: Entry) {
  await ask_first(species_id, :take_back(:entry(mistake)), remove_question, closing => {
    await Server.tanks.remove_arrival(species_id, mistake, closing)
  })
}

view EntryDialog(species_id: Str, others: [Member], today: Date, on.close) {
  <dialog.Dialog aria-label="Your stock" on.close={on.close()}>
    <form
      on.submit={
        // allow(unchecked-edit): the date starts as today, and not as a saved value.
        await Server.tanks.add_arrival(species_id, form)
        on.close()
      }
    >
      <h2>"Where did yours come from?"</h2>
      <label>
        "Supplier"
        <select name="supplier_id">
          <option value="">"Outside the club"</option>
          for member in others { <option value={member.id}>{member.name}</option> }
        </select>
      </label>
      <Field label="Day you got them" name="day" type="date" value={today} required/>
      <footer>
        <button type="button" on.click={on.close()}>"Cancel"</button>
        <button class="primary">"Add me to the line"</button>
      </footer>
    </form>
  </dialog.Dialog>
}
