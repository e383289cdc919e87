// The record book, which has every brood that's been logged.
import fields
import locale
import text_search
import time { Date }
import extra/data_table { FilterOption, Query }
import ../../share/statuses { Status }
import ../../src/brood_cards { BroodCard }
import ./brood_parts { StatusBadge }
import ./layout { Shell }
import ./species_search

// The table has its own way to search, which would miss a species' Latin name or another spelling.
// If it would miss a row's species, `found_as` repeats the search, where the table can't miss it.
data Record {
  id: Text,
  species: Text,
  found_as: Text,
  breeder: Text,
  supplier: Text,
  hatched: Date,
  status: Status,
  voucher: Text,
  points: Int?,
}

Record is fields.Fields

fn Record.new(card: BroodCard, found_as: Str) -> Record {
  Record {
    id: card.id,
    species: card.listed.species.name,
    found_as,
    breeder: card.breeder.name,
    supplier: card.supplier?.name else "",
    hatched: card.facts.spawning.hatched_on,
    status: card.status,
    voucher: card.vouch?.voucher.name else "",
    points: if card.status is :confirmed { card.vouch?.points } else { none },
  }
}

view RecordsScreen() at "/broods" in Shell {
  live cards = await Server.brood_cards.all()
  live statuses = Status.all.map(status => FilterOption { value: status.name, label: status.label })
  live columns = [
    data_table.column("species", "Species", also_shows: ["found_as"]),
    data_table.column("breeder", "Breeder", filter: true),
    data_table.column("supplier", "Supplier"),
    data_table.column("hatched", "Hatched"),
    data_table.column("status", "Status", options: @statuses),
    data_table.column("voucher", "Vouched for by"),
    data_table.column("points", "Points"),
  ]
  var query = Query {}
  live all_species = Map.of(@cards, card => (card.listed.id, card.listed)).values()

  // Most searches miss none, and then the rows needn't be made again.
  live missed = @all_species.filter(it => {
    species_search.matches(it, @query.search)
      and not text_search.contains(it.species.name, @query.search)
  })

  live found_as = Map.of(@missed, it => (it.id, @query.search))
  live records = @cards.map(card => Record(card, @found_as.get(card.listed.id) else ""))
  live table = data_table.table(
    @records,
    record => record.id,
    @columns,
    @query,
    default_sort: "-hatched",
    on.query: @query = value,
  )

  <title>"Record book"</title>
  <header>
    <hgroup>
      <h1>"Record book"</h1><p>"Every brood in the club. Open one for its whole story."</p>
    </hgroup>
  </header>
  <data_table.DataTable table={@table} label="Broods" empty="No broods have been logged yet.">
    view cell(record, field) {
      match field {
        "species" => <a class="row-link" href="/broods/{record.id}">{record.species}</a>
        "hatched" => "{locale.date(record.hatched)}"
        "status" => <StatusBadge status={record.status}/>
        else => "{@table.cell_text(record, field)}"
      }
    }
  </data_table.DataTable>
}
