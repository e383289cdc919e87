// The species that a new board starts with. The keeper can change them, and add more.
import ../share/club { Grade }
import ../share/looks { Color, Look, Marking, Shape }
import ./catalog
import ./species { Species, SpeciesName }
import ./state { State }

// A case's own name is its species' id.
pub table Standard   | common_name: SpeciesName | latin_name: SpeciesName      | grade: Grade {
  guppy              | "Guppy"                  | "Poecilia reticulata"        | :easy
  endler             | "Endler's livebearer"    | "Poecilia wingei"            | :easy
  platy              | "Platy"                  | "Xiphophorus maculatus"      | :easy
  swordtail          | "Swordtail"              | "Xiphophorus hellerii"       | :easy
  white_cloud        | "White Cloud minnow"     | "Tanichthys albonubes"       | :easy
  zebra_danio        | "Zebra danio"            | "Danio rerio"                | :easy
  convict            | "Convict cichlid"        | "Amatitlania nigrofasciata"  | :easy
  kribensis          | "Kribensis"              | "Pelvicachromis pulcher"     | :moderate
  angelfish          | "Angelfish"              | "Pterophyllum scalare"       | :moderate
  betta              | "Betta"                  | "Betta splendens"            | :moderate
  bristlenose        | "Bristlenose pleco"      | "Ancistrus cirrhosus"        | :moderate
  panda_cory         | "Panda cory"             | "Hoplisoma panda"            | :moderate
  yellow_lab         | "Yellow lab"             | "Labidochromis caeruleus"    | :moderate
  tequila_splitfin   | "Tequila splitfin"       | "Zoogoneticus tequila"       | :moderate
  lyretail_killifish | "Lyretail killifish"     | "Aphyosemion australe"       | :tricky
  pearl_danio        | "Celestial pearl danio"  | "Danio margaritatus"         | :tricky
  pearl_gourami      | "Pearl gourami"          | "Trichopodus leerii"         | :tricky
  rainbowfish        | "Boeseman's rainbowfish" | "Melanotaenia boesemani"     | :tricky
  ram                | "Blue ram"               | "Mikrogeophagus ramirezi"    | :tricky
  cardinal_tetra     | "Cardinal tetra"         | "Paracheirodon axelrodi"     | :expert
  discus             | "Discus"                 | "Symphysodon aequifasciatus" | :expert
  zebra_pleco        | "Zebra pleco"            | "Hypancistrus zebra"         | :expert
}

table Standard.look(self) -> Look {
  :guppy              => look_of(:fantail, :turquoise, :orange, :spots)
  :endler             => look_of(:fantail, :orange, :green, :stripe)
  :platy              => look_of(:deep, :yellow, :red, :plain)
  :swordtail          => look_of(:swordtail, :red, :orange, :plain)
  :white_cloud        => look_of(:slender, :silver, :red, :stripe)
  :zebra_danio        => look_of(:slender, :silver, :blue, :stripe)
  :convict            => look_of(:deep, :silver, :charcoal, :bars)
  :kribensis          => look_of(:deep, :pink, :violet, :stripe)
  :angelfish          => look_of(:angel, :silver, :yellow, :bars)
  :betta              => look_of(:veiled, :blue, :red, :plain)
  :bristlenose        => look_of(:catfish, :bronze, :yellow, :spots)
  :panda_cory         => look_of(:catfish, :pink, :charcoal, :bars)
  :yellow_lab         => look_of(:deep, :yellow, :charcoal, :plain)
  :tequila_splitfin   => look_of(:slender, :green, :orange, :spots)
  :lyretail_killifish => look_of(:veiled, :orange, :red, :spots)
  :pearl_danio        => look_of(:slender, :blue, :orange, :spots)
  :pearl_gourami      => look_of(:deep, :violet, :silver, :spots)
  :rainbowfish        => look_of(:deep, :blue, :orange, :plain)
  :ram                => look_of(:deep, :yellow, :turquoise, :spots)
  :cardinal_tetra     => look_of(:slender, :red, :turquoise, :stripe)
  :discus             => look_of(:round, :turquoise, :red, :bars)
  :zebra_pleco        => look_of(:catfish, :silver, :charcoal, :bars)
}

fn look_of(shape: Shape, body: Color, fins: Color, marking: Marking) -> Look {
  Look { shape, body, fins, marking }
}

pub fn Standard.species(self) -> Species {
  Species { name: @common_name, latin_name: @latin_name, grade: @grade, look: @look() }
}

pub fn add_all(edit db: State) {
  for standard in Standard.all {
    invariant catalog.has_no_new_twins(db, old db)

    add(edit db, standard.name, standard.species())
  }
}

fn add(edit db: State, id: Text, listed: Species) {
  claim identical(db, State { ..old db, catalog: db.catalog })
    and catalog.has_no_new_twins(db, old db)
  claim db.catalog.differs_only_at(old db.catalog, id) and db.catalog.has(id)

  if catalog.twin_of(db, id, listed) is not none {
    panic("the standard list has each species once")
  }

  db.catalog.put(id, listed)
}
