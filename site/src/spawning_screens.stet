// The forms that log a spawning and correct one.
import calls
import editing { Draft }
import router
import time { Date }
import widgets/combobox { Option }
import ../../src/account { Me, Member }
import ../../src/catalog { ListedSpecies }
import ../../src/nursery { Entry }
import ./brood_parts
import ./catalog_screen
import ./fish { Fish }
import ./layout { Field, Shell }

view LogScreen(species: Text? = none) at "/nursery/new" in Shell {
  live me = await Server.account.me()
  live others = await Server.account.others()
  live all_species = await Server.catalog.list()
  var draft = Draft<Entry>.blank().preset((edit new) => {
    new.species_id.set(species)
    new.hatched_on.set(@me.today)
  })

  <title>"Log a spawning"</title>
  <h1>"Log a spawning"</h1>
  <form
    class="spawning"
    edits={edit @draft}
    key={species else ""}
    on.submit={
      _ = await Server.nursery.log(form)
      router.push("/nursery")
    }
  >
    <SpawningFields draft={edit @draft} all_species={@all_species} others={@others}/>
    <footer>
      <button class="primary">"Log it"</button>
      <button type="button" on.click={router.push("/nursery")}>"Cancel"</button>
    </footer>
  </form>
}

view CorrectionScreen(id: Text) at "/nursery/{id}/correct" in Shell {
  live entry = await Server.nursery.entry_to_correct(id)
  live others = await Server.account.others()
  live all_species = await Server.catalog.list()
  var draft = Draft.of(@entry)

  <title>"Correct a brood"</title>
  <h1>"Correct a brood"</h1>
  <form
    class="spawning"
    edits={edit @draft}
    key={id}
    on.submit={
      await Server.nursery.correct(id, form)
      router.push("/broods/{id}")
    }
  >
    <SpawningFields draft={edit @draft} all_species={@all_species} others={@others}/>
    <footer>
      <button class="primary">"Save"</button>
      <button type="button" on.click={router.push("/broods/{id}")}>"Cancel"</button>
    </footer>
  </form>
}

view SpawningFields(edit draft: Draft<Entry>, all_species: [ListedSpecies], others: [Member]) {
  live chosen = all_species.first_where(listed => listed.id == @draft.species_id.value())
  live supplier = others.first_where(member => member.id == @draft.supplier_id.value())

  <div class="stack">
    <SpeciesField id={edit @draft.species_id} all_species={all_species}/>
    <Field
      label="Day the fry hatched or were born"
      type="date"
      value={edit @draft.hatched_on}
      required
    />
    <label>
      "Whose stock were the parents?"
      <select value={edit @draft.supplier_id}>
        <option value="">"My own, or from outside the club"</option>
        for member in others { <option value={member.id}>{member.name}</option> }
      </select>
    </label>
    <div>
      <label>
        "Notes"
        <textarea
          value={edit @draft.note}
          rows="3"
          placeholder="Water, food, and what got them going"
        ></textarea>
      </label>
    </div>
  </div>
  <Prospects chosen={@chosen} supplier={@supplier} hatched_on={@draft.hatched_on.value()}/>
}

view SpeciesField(edit id: Draft<Text?>, all_species: [ListedSpecies]) {
  var typed = ""
  live found = all_species.filter(listed => catalog_screen.matches(listed, @typed))
  live saved = all_species.first_where(listed => listed.id == @id.value())

  <div>
    <label>
      "Species"
      <combobox.SelectField
        value={edit @id}
        options={@found.map(option_for)}
        saved={@saved.map(option_for)}
        on.search={@typed = value}
        placeholder="Common or Latin name"
        no_options="That isn't listed. Ask the keeper to add it."
        required
      />
    </label>
  </div>
}

fn option_for(listed: ListedSpecies) -> Option {
  Option { value: listed.id, label: listed.species.name }
}

// What the brood that's being described could earn, and when.
view Prospects(chosen: ListedSpecies?, supplier: Member?, hatched_on: Date?) {
  live scored = Server.nursery.scored_species()

  <aside class="water prospects" aria-live="polite">
    if chosen is some(listed) {
      grade = listed.species.grade
      <Fish look={listed.species.look}/>
      <i>{listed.species.latin_name}</i>
      if @scored is some(ids) and ids.has(listed.id) {
        <p>"You've already scored this species, so this brood is just for the record."</p>
      } else {
        <p><strong>"{grade.points} points for you"</strong></p>
        if supplier is some(member) { <p>"and a bonus of {grade.bonus} for {member.name}"</p> }
        if hatched_on is some(day) {
          <p>"Old enough to count on {brood_parts.counting_day(day)}"</p>
        }
      }
    } else {
      <p>"Choose a species to see what it's worth."</p>
    }
  </aside>
}
