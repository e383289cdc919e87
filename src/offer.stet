// An offer of fish as it's saved.

pub type BagCount = Int where 1 <= it <= 50, "Offer from 1 to 50 bags."
pub type OfferNote = Text where it.char_count() <= 300, "Keep the note to 300 characters."

pub data Offer {
  giver_id: Text,
  species_id: Text,
  bags: BagCount,
  note: OfferNote = "",
  is_open: Bool = true,
}

// The species and the member whose fish are on offer, or none once it has closed.
pub fn Offer.open_tank(self) -> (Text, Text)? {
  if @is_open { (@species_id, @giver_id) } else { none }
}

pub fn Offer.close(edit self) { @is_open = false }
