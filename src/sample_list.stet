// A table of samples, newest first, with an account of the selected one below it.
import extra/term_ui as ui
import ./app { App }
import ./bench { Bench }
import ./samples { Sample }
import ./wording { muted }

table Column | title: Str | width: ui.Length | align: ui.Align {
  id         | "Sample"   | :at_most(12)     | :left
  drawn      | "Drawn"    | :fixed(14)       | :left
  reactor    | "Reactor"  | :fixed(7)        | :right
  charge     | "Charge"   | :fixed(7)        | :right
  conversion | "Conv. %"  | :fixed(8)        | :right
  yield      | "Yield %"  | :fixed(8)        | :right
  carbon     | "Carbon %" | :fixed(9)        | :right
  status     | "  Status" | :fill            | :left
}

// `shows_charges` is for the page of a reactor that has had several.
pub fn show(edit app: App, height: ui.Length, shows_charges: Bool = false) {
  // The table has a row for each sample that belongs on this page.
  spec listed = (old app).listed()
  claim listed.size == 0 or ui.table_list called
  claim before ui.table_list(count: row_count) { row_count == listed.size }

  // Only the selected sample can be rejected or restored.
  claim app.decided == (old app).decided or app.decided is some((id, _)) and app.selected == id

  rows = app.listed()
  if rows.is_empty() {
    return ui.column(height: height, () => ui.label("There are no samples here yet.", style: muted))
  }

  // There's no room for both, and a reactor's own page needn't say whose each sample is.
  left_out: Column = if shows_charges { :reactor } else { :charge }
  shown = Column.all.filter(column => column != left_out)
  columns = shown.map(column => ui.TableColumn {
    title: column.title,
    width: column.width,
    align: column.align,
  })

  current = rows.find_where(index => app.selected == app.bench.samples[index].id) else 0
  chosen = ui.table_list(
    "samples {app.page}",
    columns,
    rows.size,
    current,
    height: height,
    (row, column) => { cell(app.bench.samples[rows[row]], shown[column], app.bench) },
  )

  sample = app.bench.samples[rows[chosen]]
  account(sample, app)
  app.selected = sample.id
  if ui.is_pressed(:char('x')) { app.decided = (sample.id, :reject) }
  if ui.is_pressed(:char('u')) { app.decided = (sample.id, :restore) }
}

fn cell(sample: Sample, column: Column, bench: Bench) {
  status = wording.status(sample)
  found = sample.figures()
  text: Text = match column {
    :id => sample.id
    :drawn => if sample.record.drawn is some(drawn) { wording.short_time(drawn) } else { "unknown" }
    :reactor => if sample.owner() is some(reactor) { "{reactor}" } else { "-" }
    :charge => "#{bench.charge_of(sample).number}"
    :conversion => found.map(each => wording.percent(each.conversion)) else ""
    :yield => found.map(each => wording.percent(each.yield)) else ""
    :carbon => found.map(each => "{each.carbon}") else ""
    :status => "  {status.mark} {status.word}"
  }

  ui.label(text, style: status.style, align: column.align)
}

fn account(sample: Sample, app: App) {
  ui.separator()
  ui.text("Sample {sample.id}. {wording.explanation(sample, app.bench)}")
  ui.text(raw_values(sample), style: muted)
}

fn raw_values(sample: Sample) -> Text {
  var parts = List<Text>()
  if sample.flows is some(flows) {
    parts.push("in={F64(flows.flow_in)} out={F64(flows.flow_out)}")
  }

  if sample.record.analysis is some(analysis) {
    parts.push(analysis.readings.map(reading => "{reading.name}={reading.value}").join(" "))
    parts.push("reported {wording.short_time(analysis.reported)}")
  }

  parts.join("   ")
}
