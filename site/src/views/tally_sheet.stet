// The tally: its totals, and the list of its trees.
import browser
import fields
import extra/data_table
import widgets/dialog
import widgets/toasts
import ../presses
import ../rules/entries { Quantity }
import ../rules/figures { cubic_meters, decimal, grouped, meters }
import ../rules/stand { CutTree }
import ../rules/tally { Number, Tree }
import ../rules/tally_csv
import ../rules/totals { Totals }
import ../state/field_book
import ../state/tally_figures
import ./answer { write_range }

// This holds a figure's place while the tally lags.
const pending = "…"

fn total_volume(liters: Int) -> Text { "{grouped(liters, 3)} m³" }

// The total in one line.
pub view RunningTotal() {
  live count = field_book.tally.trees.size

  if @count == 0 {
    "The tally is empty."
  } else {
    "Tally: {@count.with_noun("tree", "trees")}, "
    if tally_figures.totals is some(found) {
      "{found.logs.with_noun("log", "logs")}, " <b>{total_volume(found.volume)}</b>
    } else {
      "being cut again…"
    }
  }
}

// She's asked again if another tab changes the tally while the question is open.
action ask_to_clear() {
  skip if running

  while not field_book.tally.trees.is_empty() {
    asked = copy field_book.tally
    detail = "That removes {asked.trees.size.with_noun("tree", "trees")}."
    agrees = await dialog.confirm(
      "Clear the tally?",
      detail: detail,
      accept: "Clear",
      decline: "Keep",
      is_destructive: true,
    )
    if not agrees { return }
    field_book.take_step(:clear(asked))
  }
}

fn download() {
  // It's what the page shows, so there's nothing to download while the tally lags.
  cut = tally_figures.cut else return
  Files.download(File([tally_csv.write(cut)], "tally.csv"))
}

fn open(number: Number) {
  field_book.take_step(:open(number))
  Window.focus("correcting")
  Window.scroll_to("sight")
}

fn remove(number: Number) {
  field_book.take_step(:remove(number))
  toasts.show("Removed tree {number}.")
}

pub view TallySheet() {
  // This takes the focus when a row goes.
  <div class="result" id="tally" tabindex="-1">
    if field_book.tally.trees.is_empty() {
      <p class="empty">"No trees yet. Enter a tree in part 1, and press “Add to tally”."</p>
    } else {
      <div class="totals">
        <StandTotals found={tally_figures.totals}/>
        <PileTable/>
      </div>
      <div class="row">
        <button disabled={tally_figures.cut is none} on.click={download()}>"Download CSV"</button>
        <button on.click={ask_to_clear()}>"Clear the tally"</button>
        <p id="tally-lag" class="muted" role="status">
          if tally_figures.cut is none { "Cutting the tally again…" }
        </p>
      </div>
      <TreeTable/>
    }
  </div>
}

view StandTotals(found: Totals?) {
  <dl>
    <div><dt>"Trees"</dt><dd id="total-trees">"{field_book.tally.trees.size}"</dd></div>
    <div><dt>"Logs"</dt><dd id="total-logs">{found?.logs.with_commas() else pending}</dd></div>
    <div class="volume">
      <dt>"Total volume"</dt>
      <dd id="total-volume">{found.map(it => total_volume(it.volume)) else pending}</dd>
      <dd class="range">
        if found is some(known) { <TotalRange found={known}/> } else { {pending} }
      </dd>
    </div>
  </dl>
}

view TotalRange(found: Totals) {
  live numbers = found.unsure.map(number => "{number}").join(", ")

  <b id="total-range">{write_range(found.range, liters => grouped(liters, 3))}</b>
  " with {figures.degrees(field_book.survey.error)} of error"
  match found.unsure.size {
    0 => {}
    1 => ", since tree {@numbers} has no range"
    else => ", since trees {@numbers} have no range"
  }
}

data PileRow { length: Text, logs: Text, volume: Text }
PileRow is fields.Fields

const pile_columns: List<data_table.Column> = [
  data_table.column("length", "Length", sortable: false),
  data_table.column("logs", "Logs", sortable: false, numeric: true),
  data_table.column("volume", "Volume", sortable: false, numeric: true),
]

view PileTable() {
  live rows = field_book.survey.mill.sorted_lengths().map(length => {
    pile = tally_figures.totals?.piles.get(length)
    PileRow {
      length: meters(length),
      logs: pile?.logs.with_commas() else pending,
      volume: pile.map(it => total_volume(it.volume)) else pending,
    }
  })

  live table = data_table.table(@rows, row => row.length, pile_columns)

  <data_table.Table
    table={@table}
    id="piles"
    label="Totals by length"
    empty="The mill has no lengths."
    cards={false}
    class="sheet"
  />
}

data TreeRow { number: Number, girth: Text, height: Text, logs: Text, volume: Text, range: Text }
TreeRow is fields.Fields

fn row_for(tree: Tree, cut: read CutTree?) -> TreeRow {
  TreeRow {
    number: tree.number,
    girth: "{Quantity.girth.write(tree.trunk.girth)} cm",
    height: cut.map(it => meters(it.plan.height)) else pending,
    logs: cut.map(it => "{it.plan.logs.size}") else pending,
    volume: cut.map(it => cubic_meters(it.plan.volume())) else pending,
    range: cut.map(it => write_range(it.range, liters => decimal(liters, 3))) else pending,
  }
}

const tree_columns: List<data_table.Column> = [
  data_table.column("number", "Tree", sortable: false),
  data_table.column("girth", "Girth", sortable: false, numeric: true),
  data_table.column("height", "Height", sortable: false, numeric: true),
  data_table.column("logs", "Logs", sortable: false, numeric: true),
  data_table.column("volume", "Volume", sortable: false, numeric: true),
  data_table.column("range", "Range (m³)", sortable: false, numeric: true),
  data_table.actions_column("Actions", width: 170),
]

view TreeTable() {
  live trees = field_book.tally.trees
  live rows = List.filled_by(@trees.size, i => row_for(@trees[i], tally_figures.cut?.trees.get(i)))
  live table = data_table.table(@rows, row => "{row.number}", tree_columns)

  <data_table.Table table={@table} id="trees" label="Tallied trees" class="sheet trees">
    view cell(row, field) {
      match field {
        "number" => {
          // A phone's cards have no header.
          <span class="narrow-only">"Tree "</span> "{row.number}"
        }
        "actions" => <RowButtons number={row.number}/>
        else => "{@table.cell_text(row, field)}"
      }
    }
  </data_table.Table>
  if @table.page_count > 1 {
    <data_table.Footer
      table={@table}
      label="Pages of trees"
      data-presses={presses.Kind.paging.name}
    />
  }
}

view RowButtons(number: Number) {
  <div class="row-buttons" class.is-open={field_book.correction?.number == number}>
    <button class="small" aria-label="Open tree {number}" on.click={open(number)}>"Open"</button>
    <button class="small ghost" aria-label="Remove tree {number}" on.click={remove(number)}>
      "Remove"
    </button>
  </div>
}
