// The record book's rows, and how a search finds them by their species.
//
// The table does its own searching, in the text of each column, and so would miss a Latin name or
// another spelling. If it would miss a row's species, that row repeats the search in `found_as`,
// which the table searches as part of the Species column.
import fields
import text_search
import time { Date }
import extra/data_table { Column, Query }
import ../../share/statuses { Status }
import ../../src/brood_cards { BroodCard }
import ../../src/catalog { ListedSpecies }
import ./species_search

pub data Record {
  id: Text,
  species: Text,
  breeder: Text,
  supplier: Text,
  hatched: Date,
  status: Status,
  voucher: Text,
  points: Int?,
  found_as: Text,  // never shown
}

pub Record is fields.Fields

fn Record.new(card: BroodCard, found_as: Str) -> Record {
  Record {
    id: card.id,
    species: card.listed.species.name,
    breeder: card.breeder.name,
    supplier: card.supplier?.name else "",
    hatched: card.facts.spawning.hatched_on,
    status: card.status,
    voucher: card.vouch?.voucher.name else "",
    points: if card.status is :confirmed { card.vouch?.points } else { none },
    found_as,
  }
}

pub fn species_column() -> Column {
  data_table.column("species", "Species", also_shows: ["found_as"])
}

// This has the table's query too. As a parameter, each keystroke in it would remake every row.
pub helper searchable_rows(cards: [BroodCard]) {
  pub var query = Query {}
  live all_species = Map.of(cards, card => (card.listed.id, card.listed)).values()

  // Most searches miss none, so this stays empty, and the rows needn't be made again.
  live missed = @all_species.filter(it => is_missed(it, @query.search))
  live found_as = Map.of(@missed, it => (it.id, @query.search))
  pub live records = cards.map(card => Record(card, @found_as.get(card.listed.id) else ""))

  pub fn set_query(next: Query) { @query = next }
}

fn is_missed(listed: ListedSpecies, search: Str) -> Bool {
  species_search.matches(listed, search) and not text_search.contains(listed.species.name, search)
}
