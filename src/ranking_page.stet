// The ranking, which has a row for every charge that has begun.
import extra/term_ui as ui
import extra/tui { Style }
import ./app { App }
import ./ranking { Standing }
import ./wording { muted, strong }

data Cells {
  rank: Text,
  reactor: Text,
  name: Text,
  start: Text,
  fitted: Text,
  latest: Text,
  half_life: Text,
  ended: Text,
}

const heading = Cells {
  rank: "Rank",
  reactor: "",
  name: "Catalyst",
  start: "Start",
  fitted: "Fitted",
  latest: "Latest",
  half_life: "Half-life",
  ended: "",
}

// What a row takes besides its name and its half-life, with the gaps and the scroll bar.
const fixed_width = 42

pub fn show(app: App) {
  claim before cells(position, row) {
    ranking.standings(app.bench, app.measure).get(position) == row
  }

  standings = ranking.standings(app.bench, app.measure)
  ui.label(
    "Every charge by the half-life of its {app.measure}, longest lasting first",
    style: muted,
  )
  if standings.is_empty() {
    return ui.column(height: :fill, () => ui.label("No charge has begun yet.", style: muted))
  }

  rows = List.filled_by(standings.size, position => cells(position, standings[position]))
  longest_name = widest(rows, row => row.name)
  half_life_width = widest(rows, row => row.half_life)
  ui.with_size((columns, _) => {
    name_width = min(longest_name, max(columns - fixed_width - half_life_width, 1))
    draw_row(heading, name_width, half_life_width, strong, strong)
    ui.scroll_list("ranking", rows.size, position => {
      color = wording.reactor_style(standings[position].charge.reactor)
      draw_row(rows[position], name_width, half_life_width, Style {}, color)
    })
  })
}

// Those with too few samples come last, so the ranks have no gaps.
fn cells(position: Size, row: Standing) -> Cells {
  claim before wording.half_life_with_range(shown) { shown == row.half_life }

  Cells {
    rank: if row.half_life is :too_few { "-" } else { "{position + 1}" },
    reactor: "{row.charge.reactor}",
    name: row.charge.name,
    start: wording.time_to_minute(row.charge.start),
    fitted: "{row.fitted_count}",
    latest: row.latest.map(value => wording.percent(value)) else "-",
    half_life: wording.half_life_with_range(row.half_life),
    ended: if row.charge.end is none { "" } else { "ended" },
  }
}

fn widest(rows: [Cells], cell: fn(Cells) -> Text) -> Size {
  var width = tui.display_width(cell(heading))
  for row in rows { width = max(width, tui.display_width(cell(row))) }
  width
}

// A long name wraps, since two catalysts' names may differ only at the end.
fn draw_row(row: Cells, name_width: Size, half_life_width: Size, style: Style, color: Style) {
  ui.row(gap: 1, () => {
    ui.label(row.rank, style: style, width: :fixed(4))
    ui.label(row.reactor, style: color, width: :fixed(1))
    ui.text(row.name, style: color, width: :fixed(name_width))
    ui.label(row.start, style: style, width: :fixed(11))
    ui.label(row.fitted, style: style, align: :right, width: :fixed(6))
    ui.label(row.latest, style: style, align: :right, width: :fixed(6))
    ui.label(" {row.half_life}", style: strong, width: :fixed(half_life_width + 1))
    ui.label(row.ended, style: muted)
  })
}
