// How the stem is cut: its picture, the account of its height, and the list of logs.
import fields
import extra/data_table
import ../presses
import ../rules/bucking { Log, Plan }
import ../rules/figures { across, cubic_meters, meters }
import ../rules/mill { Mill }
import ../rules/stem { Stem }
import ../rules/survey { Appraisal }
import ../state/field_book
import ../state/tree_figures
import ./felled_stem { FelledStem }

pub view Cut() {
  if tree_figures.appraisal is some(found) {
    <CutStem found={found} order={field_book.survey.mill}/>
  } else {
    <p class="empty">"There's nothing to cut until the sighting makes a tree."</p>
  }
}

view CutStem(found: Appraisal, order: Mill) {
  <FelledStem appraisal={found} minimum={order.minimum}/>
  <Account plan={found.plan}/>
  if found.plan.logs.is_empty() {
    <p class="empty" id="no-logs">{why_no_logs(found.tree, order)}</p>
  } else {
    <LogTable logs={found.plan.logs}/>
    <p id="total">
      <b>"{cubic_meters(found.plan.volume())} in all, "</b>
      "of the {cubic_meters(found.tree.volume())} in the stem. No other choice or order of these lengths yields more."
    </p>
  }
}

fn why_no_logs(tree: Stem, order: Mill) -> Text {
  shortest = order.lengths.min() else return "Add a length that the mill will take."
  is_rotten = tree.trunk.rot > order.stump
  (foot, above) = if is_rotten { ("rot", " above the rot") } else { ("stump", "") }
  to = max(Int(order.stump), tree.trunk.rot) + order.trim + shortest
  if to > tree.height {
    return "The tree is too short{above}. The {foot}, the trim and a log of {meters(shortest)} need {meters(to)}."
  }

  "The stem is too thin{above}. Even a log of {meters(shortest)} would be only {across(tree.diameter(to))} at its narrow end."
}

// This is also the key to the drawings' colors.
view Account(plan: Plan) {
  <dl id="account">
    <div class="piece stump"><dt>"Stump"</dt><dd>"{plan.stump.with_commas()} cm"</dd></div>
    <div class="piece log"><dt>"Logs"</dt><dd>"{plan.log_length().with_commas()} cm"</dd></div>
    <div class="piece trim"><dt>"Trim"</dt><dd>"{plan.trim.with_commas()} cm"</dd></div>
    <div class="piece top"><dt>"Leftover top"</dt><dd>"{plan.top.with_commas()} cm"</dd></div>
    <div class="sum"><dt>"Height"</dt><dd>"{plan.height.with_commas()} cm"</dd></div>
  </dl>
}

data Row { number: Text, length: Text, place: Text, wide: Text, narrow: Text, volume: Text }
Row is fields.Fields

fn row_for(index: Int, log: Log) -> Row {
  Row {
    number: "{index + 1}",
    length: meters(log.length),
    place: "{figures.decimal(log.from, 2)} to {meters(log.to())}",
    wide: across(log.wide),
    narrow: across(log.narrow),
    volume: cubic_meters(log.volume),
  }
}

// The logs stay in the order that they're cut, so no column sorts.
const columns: List<data_table.Column> = [
  data_table.column("number", "Log", sortable: false),
  data_table.column("length", "Length", sortable: false, numeric: true),
  data_table.column("place", "Up the stem", sortable: false, numeric: true),
  data_table.column("wide", "Wide end", sortable: false, numeric: true),
  data_table.column("narrow", "Narrow end", sortable: false, numeric: true),
  data_table.column("volume", "Volume", sortable: false, numeric: true),
]

view LogTable(logs: [Log]) {
  live rows = List.filled_by(logs.size, i => row_for(i, logs[i]))
  live table = data_table.table(@rows, row => row.number, columns)

  <data_table.Table table={@table} label="Logs" cards={false} class="logs"/>
  if @table.page_count > 1 {
    <data_table.Footer table={@table} data-presses={presses.Kind.paging.name}/>
  }
}
