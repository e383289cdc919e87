// Where a brood stands today. A repeat is of a species that its breeder has already scored.
pub table Status | label: Str         | tone: Literal {
  growing        | "Growing"          | "primary"
  ready          | "Ready to count"   | "warning"
  waiting        | "Needs a vouch"    | "hue-2"
  breeder_left   | "Breeder has left" | ""
  confirmed      | "Confirmed"        | "success"
  repeat         | "Repeat"           | ""
  lost           | "Lost"             | ""
  struck         | "Struck out"       | "danger"
}
