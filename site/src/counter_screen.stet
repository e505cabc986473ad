// The reservations that staff have yet to hand over.
import fields
import extra/data_table { DataTable, column }
import widgets/relative_time { RelativeTime }
import ../../src/counter { Order }
import ./frame { Shell }

// Whatever a cell says is a field here, so that the search finds it.
data OrderRow {
  number: Int,
  tag: Text,
  customer: Text,
  email: Text,
  stock: Text,
  size: Text,
  pieces: Int,
  rack: Text,
  reserved_at: Moment,
  cut_mark: Text,
  warning: Text,
}

OrderRow is fields.Fields

fn OrderRow.new(order: Order, email: Str) -> OrderRow {
  Order { number, customer, sheet, rack, pieces, reserved_at, stage, needs_thinner_blade, .. } =
    order
  (stock, size) = (sheet.stock.label(), sheet.size_label())
  cut_mark = if stage is :cut { stage.label() } else { "" }
  warning = if needs_thinner_blade { "Blade has changed" } else { "" }
  OrderRow {
    number,
    tag: "#{number}",
    customer,
    email,
    stock,
    size,
    pieces,
    rack,
    reserved_at,
    cut_mark,
    warning,
  }
}

view CounterScreen() at "/counter" in Shell {
  live orders = await Server.counter.waiting()
  live addresses = await Server.counter.addresses()
  live rows = @orders.map(order => OrderRow(order, @addresses.get(order.customer_id) else ""))
  live columns = [
    column("customer", "Customer", filter: true, also_shows: ["email", "cut_mark", "warning"]),
    column("number", "Offcut", also_shows: ["tag"]),
    column("stock", "Material"),
    column("size", "Size", sortable: false),
    column("pieces", "Pieces"),
    column("rack", "Rack"),
    column("reserved_at", "Reserved"),
  ]
  live table = data_table.table(@rows, row => "{row.number}", @columns, default_sort: "reserved_at")

  // The addresses are only polled, and a new row shouldn't wait for that.
  task fetch_new_addresses {
    restart on @orders

    if @orders.any(order => not @addresses.has(order.customer_id)) { Server.refresh() }
  }

  <title>"Counter"</title>
  <header>
    <hgroup>
      <h1>"Counter"</h1>
      <p>"Reserved offcuts that haven't been collected. Open one for its cutting diagram."</p>
    </hgroup>
  </header>
  <DataTable table={@table} label="Reservations" empty="Nothing is waiting to be collected.">
    view cell(row, field) {
      match field {
        "customer" => <CustomerCell row={row}/>
        "number" => <span class="tag">{row.tag}</span>
        "reserved_at" => <RelativeTime at={row.reserved_at} is_past={true}/>
        else => "{@table.cell_text(row, field)}"
      }
    }
  </DataTable>
}

view CustomerCell(row: OrderRow) {
  <div class="two-lines">
    <div>
      <a
        class="row-link"
        href="/counter/{row.number}"
        aria-label="#{row.number} for {row.customer}"
      >
        {row.customer}
      </a>
      if not row.cut_mark.is_empty() { " " <span class="badge primary">{row.cut_mark}</span> }
      if not row.warning.is_empty() { " " <span class="badge warning">{row.warning}</span> }
    </div>
    <small>{row.email}</small>
  </div>
}
