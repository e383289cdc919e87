// Draws a species from its look. Every fish faces right, in a box of 100 by 64.
import ../../share/looks { Look, Marking, Shape }

// The fish is only decoration, unless it's given a role and a label.
pub view Fish(look: Look, ...svg) {
  <svg class="fish" viewBox="0 0 100 64" ...><FishShapes look={look}/></svg>
}

// The same fish, for use inside a larger drawing.
pub view FishShapes(look: Look) {
  live flank = flank_of(look.shape)

  <path
    class="fins"
    d={fins_of(look.shape)}
    fill={look.fins.paint}
    stroke={look.fins.paint}
    stroke-width="2"
    stroke-linejoin="round"
  />
  <path class="body" d={body_of(look.shape)} fill={look.body.paint} stroke="#0b253540"/>
  <g fill={look.fins.paint}><Markings marking={look.marking} flank={@flank}/></g>
  <circle cx={@flank.eye_x} cy="29" r="3.6" fill="white"/>
  <circle cx={@flank.eye_x + 1} cy="29" r="2" fill="#10222e"/>
}

view Markings(marking: Marking, flank: Flank) {
  match marking {
    :plain => <path d="M{flank.x + 12} 34q-6 -3 -13 0q5 8 13 0"/>
    :stripe => <ellipse cx={flank.x - 3} cy="31" rx="22" ry="2.6"/>
    :bars => {
      <ellipse cx={flank.x - 12} cy="32" rx="2.4" ry={flank.half_height - 4}/>
      <ellipse cx={flank.x - 1} cy="32" rx="2.8" ry={flank.half_height}/>
      <ellipse cx={flank.x + 10} cy="32" rx="2.4" ry={flank.half_height - 2}/>
    }
    :spots => for i, spot in spots key i {
      <circle cx={flank.x + spot.0} cy={32 + spot.1 * flank.half_height / 10} r="1.8"/>
    }
  }
}

// Each spot's distance from the flank's middle: across in units, and down in tenths of the flank.
const spots: List<(Int, Int)> = [(-14, 0), (-7, -4), (-6, 4), (1, -1), (5, 5), (7, -5), (12, 1)]

// The part of a body that has room for markings, and where the eye goes.
data Flank { x: Int, half_height: Int, eye_x: Int }

table flank_of(shape: Shape) -> Flank {
  :slender                          => Flank { x: 57, half_height: 9, eye_x: 82 }
  :deep                             => Flank { x: 56, half_height: 15, eye_x: 80 }
  :fantail or :swordtail or :veiled => Flank { x: 63, half_height: 8, eye_x: 85 }
  :angel                            => Flank { x: 57, half_height: 15, eye_x: 75 }
  :round                            => Flank { x: 55, half_height: 22, eye_x: 74 }
  :catfish                          => Flank { x: 58, half_height: 10, eye_x: 79 }
}

table body_of(shape: Shape) -> Literal {
  :slender                          => "M22 29C40 22 74 14 94 32C76 49 40 42 22 35Z"
  :deep                             => "M22 28C38 11 76 7 93 33C78 55 38 53 22 36Z"
  :fantail or :swordtail or :veiled => "M36 28C54 24 78 16 96 31C82 48 54 41 36 36Z"
  :angel                            => "M32 30Q54 -1 87 32Q54 65 32 34Z"
  :round                            => "M27 30C30 -1 78 -1 86 33C78 65 30 65 27 34Z"
  :catfish                          => "M20 31C44 24 78 8 92 38C86 46 46 44 20 38Z"
}

table fins_of(shape: Shape) -> Literal {
  :slender   => "M28 32L7 19Q14 32 7 45ZM48 24L49 13L64 22ZM42 39L41 49L58 42Z"
  :deep      => "M28 32L8 18Q3 32 8 46ZM34 22L28 11Q52 2 72 18ZM36 43L31 54Q44 56 52 47ZM60 47L57 57L70 46Z"
  :fantail   => "M42 32Q28 10 10 8Q-3 32 10 56Q28 54 42 32ZM56 25L44 13Q60 11 70 23ZM62 41L56 48L72 42Z"
  :swordtail => "M42 31L22 19Q17 30 23 39L2 53L42 37ZM52 25L48 13Q62 11 72 23ZM60 41L54 49L70 42Z"
  :veiled    => "M42 32Q32 5 6 9Q13 20 4 30Q12 40 5 54Q30 57 42 32ZM50 27L38 7Q62 4 72 23ZM46 37L34 58Q64 62 78 41Z"
  :angel     => "M36 32L14 18Q21 32 14 46ZM40 26Q40 10 28 2Q54 1 68 20ZM40 38Q40 54 28 62Q54 63 64 46ZM70 44Q72 55 64 62Q70 54 68 44Z"
  :round     => "M32 32L12 21Q8 32 12 43ZM28 28Q18 4 48 2Q62 2 70 14ZM28 36Q18 60 48 62Q62 62 70 50Z"
  :catfish   => "M26 34L6 21Q12 34 6 48ZM48 26L50 6Q64 10 70 22ZM62 42L52 54L74 43ZM38 40L33 49L47 42ZM90 39L97 46ZM87 41L88 50Z"
}
