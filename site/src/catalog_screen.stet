// Every species on the club's list, grade by grade.
import icons { Icon }
import ../../share/club { Grade }
import ../../src/account
import ../../src/lines { Holding }
import ../../src/nursery
import ./fish { Fish }
import ./layout { Shell }
import ./species_form { AddSpeciesDialog }
import ./species_search

view CatalogScreen(edit search: Text = "", edit at_risk: Bool = false) at "/species" in Shell {
  live me = await Server.account.me()
  live holdings = await Server.lines.holdings()
  live scored = await Server.nursery.scored_species()
  live found = @holdings.filter(holding => {
    species_search.matches(holding.listed, @search) and (not @at_risk or holding.kept_by.size == 1)
  })

  var is_adding = false

  <title>"Species"</title>
  <header>
    <hgroup><h1>"Species"</h1><p>"The harder a fish is to breed, the more it's worth."</p></hgroup>
    if @me.is_keeper {
      <button on.click={@is_adding = true}><Icon name={icons.plus}/>"Add a species"</button>
    }
  </header>
  if @is_adding { <AddSpeciesDialog on.close={@is_adding = false}/> }
  <div class="row filters">
    <input
      type="search"
      aria-label="Search species"
      placeholder="Search species"
      value={edit @search}
    />
    <label><input type="checkbox" role="switch" checked={edit @at_risk}/>"Down to one tank"</label>
  </div>
  if @found.is_empty() {
    <p class="empty">"No species matches that. The keeper can add one that's missing."</p>
  }
  for grade in Grade.all if @found.any(it => it.listed.species.grade == grade) {
    <section>
      <hgroup>
        <h2>{grade.label}</h2>
        <p>"{grade.points} points for the breeder, and {grade.bonus} for the supplier"</p>
      </hgroup>
      <ul class="tiles">
        for holding in @found if holding.listed.species.grade == grade key holding.listed.id {
          <SpeciesTile holding={holding} is_scored={@scored.has(holding.listed.id)}/>
        }
      </ul>
    </section>
  }
}

view SpeciesTile(holding: Holding, is_scored: Bool) {
  live listed = holding.listed

  <li class="tile card">
    <div class="water"><Fish look={@listed.species.look}/></div>
    <div>
      <a class="covers" href="/species/{@listed.id}"><strong>{@listed.species.name}</strong></a>
      <i class="muted">{@listed.species.latin_name}</i>
      <span class="badges">
        match holding.kept_by.size {
          0 => if holding.was_ever_kept { <span class="badge danger">"Lost to the club"</span> }
          1 => <span class="badge warning">"In one tank"</span>
          else => <span class="badge">"In {holding.kept_by.size} tanks"</span>
        }
        if is_scored { <span class="badge success">"In your shoal"</span> }
      </span>
    </div>
  </li>
}
