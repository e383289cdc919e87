// The made-up members, broods and offers that a practice season begins with.
import ./brood { FryCount, Note, Reason }
import ./offer { BagCount, OfferNote }
import ./profile { UserName }
import ./standard_species { Standard }

pub table Breeder | full_name: UserName {
  marisol         | "Marisol Vega"
  desmond         | "Desmond Okafor"
  priya           | "Priya Raman"
  walter          | "Walter Finch"
  yuki            | "Yuki Tanabe"
  bea             | "Bea Lindqvist"
  tom             | "Tom Gallagher"
}

// No account has such an id, so nobody can sign in as them.
pub fn Breeder.id(self) -> Text { "sample-{@name}" }

pub type Outcome =
  | growing
  | lost
  | counted(FryCount)
  | vouched(FryCount, Breeder)
  | struck(FryCount, Breeder, Reason)

pub data Sample {
  breeder: Breeder,
  species: Standard,
  supplier: Breeder?,
  days_old: Int,
  outcome: Outcome,
  note: Note,
}

fn bred(
  breeder: Breeder,
  species: Standard,
  days_old: Int,
  outcome: Outcome,
  from: Breeder? = none,
  note: Note = "",
) -> Sample {
  Sample { breeder, species, supplier: from, days_old, outcome, note }
}

pub const broods: List<Sample> = [
  bred(:walter, :endler, 560, :vouched(34, :marisol)),
  bred(:walter, :bristlenose, 530, :vouched(48, :desmond)),
  bred(:walter, :tequila_splitfin, 500, :vouched(11, :priya)),
  bred(:marisol, :angelfish, 480, :vouched(86, :walter)),
  bred(:marisol, :endler, 440, :vouched(27, :yuki), from: :walter),
  bred(:desmond, :kribensis, 410, :vouched(40, :bea)),
  bred(:priya, :endler, 380, :vouched(19, :desmond), from: :walter),
  bred(:desmond, :bristlenose, 350, :vouched(55, :priya), from: :walter),
  bred(:marisol, :ram, 330, :vouched(62, :desmond), note: "They ate four clutches first."),
  bred(:priya, :pearl_danio, 300, :vouched(23, :marisol)),
  bred(:yuki, :lyretail_killifish, 280, :vouched(31, :walter)),
  bred(:bea, :endler, 260, :vouched(22, :tom), from: :marisol),
  bred(:priya, :tequila_splitfin, 240, :vouched(9, :yuki), from: :walter),
  bred(:desmond, :yellow_lab, 220, :vouched(17, :walter)),
  bred(:yuki, :endler, 200, :vouched(25, :bea), from: :priya),
  bred(:tom, :swordtail, 190, :struck(30, :bea, "They grew up to be platy hybrids.")),
  bred(:marisol, :discus, 170, :vouched(28, :priya), note: "Rainwater, 30 °C, and patience."),
  bred(:yuki, :pearl_danio, 150, :vouched(18, :desmond), from: :priya),
  bred(:bea, :betta, 130, :vouched(70, :marisol)),
  bred(:priya, :panda_cory, 120, :vouched(16, :tom)),
  bred(:tom, :angelfish, 110, :lost, from: :marisol),
  bred(:desmond, :ram, 95, :vouched(44, :yuki), from: :marisol),
  bred(:marisol, :kribensis, 80, :vouched(36, :bea), from: :desmond),
  bred(:tom, :endler, 72, :counted(15), from: :priya, note: "My first brood to get this far!"),
  bred(:bea, :bristlenose, 66, :counted(38), from: :desmond),
  bred(:walter, :panda_cory, 63, :counted(12), from: :priya),
  bred(:yuki, :betta, 35, :growing, from: :bea),
  bred(:desmond, :zebra_pleco, 12, :growing),
]

// Who has since said "I no longer keep it", and of which species.
pub const stops: List<(Breeder, Standard)> = [
  (:walter, :tequila_splitfin), (:marisol, :endler), (:tom, :swordtail),
]

pub type SampleOffer = (Breeder, Standard, BagCount, OfferNote)

pub const offers: List<SampleOffer> = [
  (:priya, :tequila_splitfin, 2, "Mine are the club's last. A young trio to each bag."),
  (:walter, :bristlenose, 6, "Bring a bucket to the next meeting."),
  (:marisol, :discus, 1, "Only to a warm, settled tank, please."),
  (:bea, :endler, 12, ""),
]
