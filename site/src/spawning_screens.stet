// The forms that log a spawning and correct one.
import calls { Edit }
import editing { Draft }
import form_state
import locale
import router
import time { Date }
import widgets/combobox { Option }
import ../../share/parents { SpeciesEntry }
import ../../src/account { Member }
import ../../src/catalog { ListedSpecies }
import ../../src/closing { Closing }
import ../../src/nursery { SpawningForm }
import ../../src/tanks
import ./brood_parts
import ./closing_question { Question, ask_first }
import ./fish { Fish }
import ./layout { Field, Shell }
import ./species_search

// A new brood's draft has this in place of a supplier's id, until the breeder picks one.
const unpicked = "unpicked"

// The supplier whom the breeder has picked, or else the source of the entry that was guessed.
fn supplier_in(draft: Draft<SpawningForm>, guess: SpeciesEntry?) -> Text? {
  if draft.supplier_id.text() == unpicked { guess?.supplier_id } else { draft.supplier_id.value() }
}

view LogScreen(species: Text? = none) at "/nursery/new" in Shell {
  live me = await Server.account.me()
  live others = await Server.account.others()
  live all_species = await Server.catalog.list()
  live entries = await Server.tanks.mine()
  var draft = Draft<SpawningForm>.blank().preset((edit new) => {
    new.species_id.set(species)
    new.supplier_id.set(unpicked)
    new.hatched_on.set(@me.today)
  })

  live guess = guess_for(@draft, @entries)

  fn log(typed: SpawningForm) {
    _ = await Server.nursery.log(SpawningForm { ..typed, supplier_id: supplier_in(@draft, @guess) })
    router.push("/nursery")
  }

  <title>"Log a spawning"</title>
  <h1>"Log a spawning"</h1>
  <form class="spawning" edits={edit @draft} key={species else ""} on.submit={await log(form)}>
    <SpawningFields draft={edit @draft} all_species={@all_species} others={@others} guess={@guess}/>
    <footer>
      <button class="primary">"Log it"</button>
      <button type="button" on.click={router.push("/nursery")}>"Cancel"</button>
    </footer>
  </form>
}

fn guess_for(draft: Draft<SpawningForm>, entries: [SpeciesEntry]) -> SpeciesEntry? {
  parents.likeliest(entries, try draft.species_id.value(), try draft.hatched_on.value())
}

const species_question = Question { title: "Change this brood's species?", accept: "Change it" }

view CorrectionScreen(id: Text) at "/nursery/{id}/correct" in Shell {
  live saved = await Server.nursery.entry_to_correct(id)
  live others = await Server.account.others()
  live all_species = await Server.catalog.list()
  var draft = Draft.of(@saved)

  fn save(change: Edit<SpawningForm>) {
    if @saved.species_id is some(was_of) and form_state.typed(change).species_id != was_of {
      await ask_first(
        was_of,
        :take_back(:brood(id)),
        species_question,
        closing => await correct(change, closing),
      )
    } else {
      await correct(change, none)
    }
  }

  fn correct(change: Edit<SpawningForm>, closing: Closing?) {
    _ = await Server.nursery.correct(id, change, closing)
    router.push("/broods/{id}")
  }

  <title>"Correct a brood"</title>
  <h1>"Correct a brood"</h1>
  <form class="spawning" edits={edit @draft} key={id} on.submit={await save(form)}>
    <SpawningFields draft={edit @draft} all_species={@all_species} others={@others}/>
    <footer>
      <button class="primary">"Save"</button>
      <button type="button" on.click={router.push("/broods/{id}")}>"Cancel"</button>
    </footer>
  </form>
}

const own_stock = "My own, or from outside the club"

view SpawningFields(
  edit draft: Draft<SpawningForm>,
  all_species: [ListedSpecies],
  others: [Member],
  guess: SpeciesEntry? = none,
) {
  live chosen = all_species.first_where(listed => listed.id == @draft.species_id.value())
  live supplier = others.first_where(member => member.id == supplier_in(@draft, guess))
  live is_guessing = @draft.supplier_id.text() == unpicked

  <div class="stack">
    <SpeciesField id={edit @draft.species_id} all_species={all_species}/>
    <Field
      label="Day the fry hatched or were born"
      type="date"
      value={edit @draft.hatched_on}
      required
    />
    <div>
      <label>
        "Whose stock were the parents?"
        <select value={edit @draft.supplier_id} aria-describedby="guess">
          // The guess is an option of its own, since picking the one that's showing sends no event.
          if @is_guessing {
            <option value={unpicked} hidden>{@supplier?.name else own_stock}</option>
          }
          <option value="">{own_stock}</option>
          for member in others { <option value={member.id}>{member.name}</option> }
        </select>
      </label>
      <small id="guess" class="muted" aria-live="polite">
        if @is_guessing and guess is some(entry) {
          "Going by your stock from {@supplier?.name else "outside the club"}, {locale.date(entry.day)}. Change it if the parents were other fish."
        } else if @is_guessing and @chosen is not none {
          "You've entered no stock of this species by that day."
        }
      </small>
    </div>
    <div>
      <label>
        "Notes"
        <textarea
          value={edit @draft.note}
          rows="3"
          placeholder="Water, food, and what got them going"
        ></textarea>
      </label>
    </div>
  </div>
  <Prospects chosen={@chosen} supplier={@supplier} hatched_on={@draft.hatched_on.value()}/>
}

view SpeciesField(edit id: Draft<Text?>, all_species: [ListedSpecies]) {
  var typed = ""
  live found = all_species.filter(listed => species_search.matches(listed, @typed))
  live saved = all_species.first_where(listed => listed.id == @id.value())

  <div>
    <label>
      "Species"
      <combobox.SelectField
        value={edit @id}
        options={@found.map(option_for)}
        saved={@saved.map(option_for)}
        on.search={@typed = value}
        placeholder="Common or Latin name"
        no_options="That isn't listed. Ask the keeper to add it."
        required
      />
    </label>
  </div>
}

fn option_for(listed: ListedSpecies) -> Option {
  Option { value: listed.id, label: listed.species.name }
}

// What the brood that's being described could earn, and when.
view Prospects(chosen: ListedSpecies?, supplier: Member?, hatched_on: Date?) {
  live scored = Server.nursery.scored_species()

  <aside class="water prospects" aria-live="polite">
    if chosen is some(listed) {
      grade = listed.species.grade
      <Fish look={listed.species.look}/>
      <i>{listed.species.latin_name}</i>
      if @scored is some(ids) and ids.has(listed.id) {
        <p>"You've already scored this species, so this brood is just for the record."</p>
      } else {
        <p><strong>"{grade.points} points for you"</strong></p>
        if supplier is some(member) { <p>"and a bonus of {grade.bonus} for {member.name}"</p> }
        if hatched_on is some(day) {
          <p>"Old enough to count on {brood_parts.counting_day(day)}"</p>
        }
      }
    } else {
      <p>"Choose a species to see what it's worth."</p>
    }
  </aside>
}
