// The record book, which has every brood that's been logged.
import locale
import extra/data_table { FilterOption }
import ../../share/statuses { Status }
import ../../src/brood_cards
import ./brood_parts { StatusBadge }
import ./layout { Shell }
import ./record_rows

view RecordsScreen() at "/broods" in Shell {
  live cards = await Server.brood_cards.all()
  live statuses = Status.all.map(status => FilterOption { value: status.name, label: status.label })
  live columns = [
    record_rows.species_column(),
    data_table.column("breeder", "Breeder", filter: true),
    data_table.column("supplier", "Supplier"),
    data_table.column("hatched", "Hatched"),
    data_table.column("status", "Status", options: @statuses),
    data_table.column("voucher", "Vouched for by"),
    data_table.column("points", "Points"),
  ]
  live rows = record_rows.searchable_rows(@cards)
  live table = data_table.table(
    @rows.records,
    record => record.id,
    @columns,
    @rows.query,
    default_sort: "-hatched",
    on.query: @rows.set_query(value),
  )

  <title>"Record book"</title>
  <header>
    <hgroup>
      <h1>"Record book"</h1><p>"Every brood in the club. Open one for its whole story."</p>
    </hgroup>
  </header>
  <data_table.DataTable table={@table} label="Broods" empty="No broods have been logged yet.">
    view cell(record, field) {
      match field {
        "species" => <a class="row-link" href="/broods/{record.id}">{record.species}</a>
        "hatched" => "{locale.date(record.hatched)}"
        "status" => <StatusBadge status={record.status}/>
        else => "{@table.cell_text(record, field)}"
      }
    }
  </data_table.DataTable>
}
