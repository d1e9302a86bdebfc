// Prints an SVG line chart with a name at the end of each line. Give it any of the names, first
// choice first, to select those labels, as a reader would to compare their lines.

import labelrail { Importance, Label, Layout, Placement, Rail }
import markup

// A fruit's sales in each season, from 0 to 100.
data Series { name: Text, color: Text, importance: Importance, sales: List<Int> }

const chart: List<Series> = [
  Series { name: "Apples", color: "#c62828", importance: 8, sales: [62, 70, 66, 79, 84] },
  Series { name: "Bananas", color: "#b8860b", importance: 3, sales: [88, 81, 85, 76, 82] },
  Series { name: "Cherries", color: "#ad1457", importance: 1, sales: [20, 38, 57, 68, 80] },
  Series { name: "Figs", color: "#6a1b9a", importance: 1, sales: [45, 52, 43, 50, 47] },
  Series { name: "Grapes", color: "#283593", importance: 2, sales: [74, 60, 51, 41, 45] },
  Series { name: "Limes", color: "#2e7d32", importance: 1, sales: [8, 17, 30, 33, 44] },
  Series { name: "Oranges", color: "#e65100", importance: 4, sales: [54, 44, 36, 39, 42] },
  Series { name: "Plums", color: "#00695c", importance: 1, sales: [33, 27, 18, 14, 12] },
  Series { name: "Quinces", color: "#5d4037", importance: 1, sales: [14, 9, 11, 5, 1] },
]

const height = 300
const line_height = 16
const plot_width = 440
const names_x = plot_width + 36

fn y_of(sales: Int) -> Int { height - sales * height / 100 }

fn lay_out_names(selected: [Size]) -> Layout {
  rail = Rail { length: height, gap: 2 }
  labels = chart.map(series => {
    latest = series.sales.last() else panic("every series has sales")
    Label { target: y_of(latest), size: line_height, importance: series.importance }
  })

  labelrail.spread_selected(labels, rail, selected)
}

fn draw_line(series: Series) -> Html {
  step = plot_width / (series.sales.size - 1)
  points = List.filled_by(series.sales.size, at => "{at * step},{y_of(series.sales[at])}")
  "<polyline points='{points.join(" ")}' fill='none' stroke='{series.color}' stroke-width='2'/>"
}

fn draw_name(placement: Placement, is_selected: Bool) -> Html {
  series = chart[placement.index]
  connector = placement.connector
  weight = if is_selected { "bold" } else { "normal" }
  """
    <line x1="{plot_width + 4}" y1="{connector.from}" x2="{names_x - 4}" y2="{connector.to}" stroke="{series.color}" stroke-dasharray="2"/>
    <text x="{names_x}" y="{placement.end - 3}" fill="{series.color}" font-weight="{weight}">{series.name}</text>
    """
}

fn draw_chart(selected: [Size]) -> Html {
  lines = chart.map(series => draw_line(series))
  names = lay_out_names(selected).placed.map(each => draw_name(each, selected.has(each.index)))
  """
    <svg xmlns="http://www.w3.org/2000/svg" viewBox="-12 -12 572 {height + 24}" font-family="sans-serif" font-size="14">
    {lines}
    {names}
    </svg>
    """
}

fn main() -> u8 {
  var selected = List<Size>()
  for name in Env.args() {
    index = chart.find_where(series => name == series.name) else {
      Log.line("choose one of these names: {chart.map(series => series.name).join(", ")}")
      return 2
    }

    selected.push(index)
  }

  Console.print(draw_chart(selected).text())
  0
}
