// What the keeper chooses from to say how a species is drawn.

pub table Shape | label: Str {
  slender       | "Slender"
  deep          | "Deep-bodied"
  fantail       | "Fan-tailed"
  swordtail     | "Sword-tailed"
  veiled        | "Long-finned"
  angel         | "Tall-finned"
  round         | "Round"
  catfish       | "Whiskered"
}

pub table Marking | label: Str {
  plain           | "Plain"
  stripe          | "A stripe"
  bars            | "Bars"
  spots           | "Spots"
}

pub table Color | label: Str  | paint: Literal {
  red           | "Red"       | "#f0483e"
  orange        | "Orange"    | "#fb8b24"
  yellow        | "Yellow"    | "#fdc92e"
  green         | "Green"     | "#45c473"
  turquoise     | "Turquoise" | "#22cfd8"
  blue          | "Blue"      | "#4a8bf5"
  violet        | "Violet"    | "#a274f2"
  pink          | "Pink"      | "#f77fb0"
  silver        | "Silver"    | "#c3d0da"
  bronze        | "Bronze"    | "#c08d52"
  charcoal      | "Charcoal"  | "#4d566b"
}

pub data Look { shape: Shape, body: Color, fins: Color, marking: Marking }
