// The keeper's dialogs for adding a species and for changing one.
import editing { Draft }
import widgets/dialog
import ../../share/club { Grade }
import ../../share/looks { Color, Look, Marking, Shape }
import ../../src/catalog { ListedSpecies }
import ../../src/species { Species }
import ./fish { Fish }
import ./layout { Field }

const first_look = Look { shape: :slender, body: :orange, fins: :turquoise, marking: :plain }

pub view AddSpeciesDialog(on.close) {
  var draft = Draft<Species>.blank().preset((edit new) => {
    new.grade.set(:easy)
    new.look.set(first_look)
  })

  <dialog.Dialog aria-label="A new species" on.close={on.close()}>
    <form
      edits={edit @draft}
      key={1}
      on.submit={
        await Server.catalog.add(form)
        on.close()
      }
    >
      <h2>"A new species"</h2>
      <SpeciesFields draft={edit @draft}/>
      <footer>
        <button type="button" on.click={on.close()}>"Cancel"</button>
        <button class="primary">"Add to the list"</button>
      </footer>
    </form>
  </dialog.Dialog>
}

pub view EditSpeciesDialog(listed: ListedSpecies, on.close) {
  var draft = Draft.of(listed.species)

  <dialog.Dialog aria-label="Edit this species" on.close={on.close()}>
    <form
      edits={edit @draft}
      key={listed.id}
      on.submit={
        await Server.catalog.update(listed.id, form)
        on.close()
      }
    >
      <h2>"Edit this species"</h2>
      <SpeciesFields draft={edit @draft}/>
      <p class="muted">"Broods that are already confirmed keep the points that they were given."</p>
      <footer>
        <button type="button" on.click={on.close()}>"Cancel"</button>
        <button class="primary">"Save"</button>
      </footer>
    </form>
  </dialog.Dialog>
}

view SpeciesFields(edit draft: Draft<Species>) {
  <Field label="Common name" value={edit @draft.name} required/>
  <Field label="Latin name" value={edit @draft.latin_name} required/>
  <label>
    "Grade"
    <select value={edit @draft.grade}>
      for grade in Grade.all {
        <option value={grade}>"{grade.label}, {grade.points} points"</option>
      }
    </select>
  </label>
  <div class="field-pairs">
    <label>
      "Shape"
      <select value={edit @draft.look.shape}>
        for shape in Shape.all { <option value={shape}>{shape.label}</option> }
      </select>
    </label>
    <label>
      "Markings"
      <select value={edit @draft.look.marking}>
        for marking in Marking.all { <option value={marking}>{marking.label}</option> }
      </select>
    </label>
    <ColorField label="Body" color={edit @draft.look.body}/>
    <ColorField label="Fins" color={edit @draft.look.fins}/>
  </div>
  if @draft.look.value() is some(look) { <div class="water preview"><Fish look={look}/></div> }
}

view ColorField(label: Str, edit color: Draft<Color>) {
  <label>
    {label}
    <select value={edit @color}>
      for choice in Color.all { <option value={choice}>{choice.label}</option> }
    </select>
  </label>
}
