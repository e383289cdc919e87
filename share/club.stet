// The club, and what its award scheme pays.

pub const name = "Willowmere Aquarium Society"

// How old fry have to be before they can score.
pub const qualifying_days = 60

// Each species has a grade, by how hard it is to breed. A brood's breeder gets the points, and
// whoever supplied its parents gets the bonus.
pub table Grade | label: Str | points: Int | bonus: Int {
  easy          | "Easy"     | 10          | 5
  moderate      | "Moderate" | 20          | 10
  tricky        | "Tricky"   | 30          | 15
  expert        | "Expert"   | 50          | 25
}
