// Where staff post offcuts, and keep the board true to what's in the racks.
import calls
import fields
import icons { Icon }
import extra/data_table { DataTable, column }
import widgets/dialog
import widgets/relative_time { RelativeTime }
import ../../src/stock { StockItem }
import ./frame { Shell }
import ./offcut_forms { BladeEditor, OffcutEditor, PostForm }
import ./parts { IconButton }

view StockScreen() at "/stock" in Shell {
  live items = await Server.stock.list()
  live blade = await Server.stock.blade()
  var is_setting_blade = false

  <title>"Stock"</title>
  <header>
    <hgroup>
      <h1>"Stock"</h1>
      <p>"What you post is checked against every customer's lists straight away."</p>
    </hgroup>
    <button on.click={@is_setting_blade = true}>
      <Icon name={icons.cog}/>
      "Blade: {@blade} mm"
    </button>
  </header>
  <PostForm/>
  <h2>"In the racks"</h2>
  <StockTable items={@items}/>
  if @is_setting_blade {
    <BladeEditor blade={@blade} on.close={@is_setting_blade = false}/>
  }
}

// Whatever a cell says is a field here, so that the search finds it.
data StockRow {
  number: Int,
  tag: Text,
  stock: Text,
  length: Int,
  width: Int,
  grain: Text,
  rack: Text,
  status: Text,
  posted_at: Moment,
}

StockRow is fields.Fields

fn StockRow.new(item: StockItem) -> StockRow {
  sheet = item.details.sheet
  StockRow {
    number: item.number,
    tag: "#{item.number}",
    stock: sheet.stock.label(),
    length: sheet.length,
    width: sheet.width,
    grain: sheet.grain?.label else "None",
    rack: item.details.rack,
    status: item.stage?.label() else "Free",
    posted_at: item.posted_at,
  }
}

view StockTable(items: List<StockItem>) {
  live columns = [
    column("number", "Offcut", also_shows: ["tag"]),
    column("stock", "Material", filter: true),
    column("length", "Length"),
    column("width", "Width"),
    column("grain", "Grain"),
    column("rack", "Rack", filter: true),
    column("status", "Status", filter: true),
    column("posted_at", "Posted"),
    data_table.actions_column("Actions", width: 88),
  ]
  live rows = items.map(item => StockRow(item))
  live table = data_table.table(@rows, row => "{row.number}", @columns, default_sort: "-number")
  var editing: Int? = none

  <DataTable table={@table} label="Offcuts in the racks" empty="Nothing has been posted yet.">
    view cell(row, field) {
      match field {
        "number" => <span class="tag">{row.tag}</span>
        "length" => "{row.length}"
        "width" => "{row.width}"
        "status" if row.status != "Free" => <a href="/counter/{row.number}">{row.status}</a>
        "posted_at" => <RelativeTime at={row.posted_at} is_past={true}/>
        "actions" => {
          if items.first_where(it => it.number == row.number) is some(item) {
            <StockButtons item={item} on.correct={@editing = row.number}/>
          }
        }
        else => "{@table.cell_text(row, field)}"
      }
    }
  </DataTable>
  if items.first_where(it => it.number == @editing) is some(item) {
    <OffcutEditor item={item} on.close={@editing = none}/>
  }
}

view StockButtons(item: StockItem, on.correct) {
  live decision = calls.deciding_on(item)

  <div class="row-buttons">
    <IconButton icon={icons.pencil} label="Correct #{item.number}" on.click={on.correct()}/>
    <IconButton
      icon={icons.trash_2}
      label="Remove #{item.number}"
      disabled={item.stage == :reserved}
      on.click={
        question = "Take offcut #{item.number} off the board?"
        if await dialog.confirm(question, accept: "Remove it", is_destructive: true) {
          await Server.stock.remove(@decision.seen)
        }
      }
    />
  </div>
}
