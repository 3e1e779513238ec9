// Each vendor's share of the busy hours, and the past weeks that set the pick order.
import fields { Fields }
import extra/data_table { column }
import ../desk
import ../labels { VendorName }
import ../rules/blocks { VendorId }
import ../rules/standing
import ../rules/week
import ../rules/wording

data Row { key vendor: Int, name: Text, pick: Int, busy: Int, hours: Int, missed: Int }
Row is Fields

const columns = [
  column("name", "Vendor"),
  column("pick", "Pick", width: 80),
  column("busy", "Busy hours", width: 300),
  column("hours", "All hours", width: 110),
  column("missed", "Hours missed", width: 140),
  column("past", "Busy hours in past weeks", sortable: false, width: 250, has_data: false),
]

live rows = List.filled_by(desk.pick_order.size, at => row_for(desk.pick_order[at].vendor, at + 1))
live busy_given = @rows.sum(row => row.busy)
live most_busy = @rows.map(row => row.busy).max() else 0

fn row_for(vendor: VendorId, pick: Int) -> Row {
  share = week.share_of(vendor, desk.office, desk.settlement.awards)
  name = desk.office.vendor_name(vendor)
  Row {
    vendor: Int(vendor),
    name,
    pick,
    busy: share.busy,
    hours: share.hours,
    missed: share.missed,
  }
}

fn percent(part: Int, whole: Int) -> F64 { F64(part) * 100.0 / F64(max(whole, 1)) }

pub view Shares() {
  live table =
    data_table.table(@rows, row => "{row.vendor}", columns, default_sort: "pick", is_paged: false)

  <section class="sheet stack">
    <hgroup>
      <h2>"Who has the busy hours"</h2>
      <p>
        "{@busy_given.with_noun("busy hour is", "busy hours are")} given out this week, counting regulars' hours."
      </p>
    </hgroup>
    if @busy_given > 0 { <Ribbon/> }
    <data_table.Table table={@table} label="Shares by vendor" empty="There are no vendors yet.">
      view cell(row, field) {
        match field {
          "name" => <VendorName vendor={VendorId(row.vendor)}/>
          "busy" => <BusyBar row={row}/>
          "past" => <PastWeeks vendor={VendorId(row.vendor)}/>
          else => "{@table.cell_text(row, field)}"
        }
      }
    </data_table.Table>
    <p class="hint">
      "An hour is missed if a vendor asked for it and has no pitch at all then, unless they handed it back or are away. A dash is a week away, which doesn't count toward the pick order."
    </p>
  </section>
}

// The table below says the same, so screen readers skip this.
view Ribbon() {
  <div class="ribbon" aria-hidden="true">
    for row in @rows.filter(it => it.busy > 0) {
      share = percent(row.busy, @busy_given)
      <div
        class="ink-{desk.office.colour_of(VendorId(row.vendor))}"
        style.width="{share}%"
        data-tip="{row.name}, {share.round().to_fixed(0)}%"
      >
        <b>"{share.round().to_fixed(0)}%"</b><small>{row.name}</small>
      </div>
    }
  </div>
}

view BusyBar(row: Row) {
  <div class="busy-bar ink-{desk.office.colour_of(VendorId(row.vendor))}">
    <span class="figure">
      "{row.busy} h · {percent(row.busy, @busy_given).round().to_fixed(0)}%"
    </span>
    <span class="groove"><i style.width="{percent(row.busy, @most_busy)}%"></i></span>
  </div>
}

view PastWeeks(vendor: VendorId) {
  <div class="past">
    if desk.office.history.is_empty() { <small>"No week has been closed"</small> }
    for at, past in standing.recent(desk.office.history) key at {
      <span>
        <b>
          if past.share_of(vendor) is some(share) { "{share.busy}" } else { "–" }
        </b>
        <small>{wording.short_date(past.monday)}</small>
      </span>
    }
  </div>
}
