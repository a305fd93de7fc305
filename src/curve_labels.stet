// The labels of the chart's humidity curves. A part of one would read as another figure, as 5% for
// 25%, so each is written whole or not at all.
import extra/tui { Style }
import ./plot { Dot, Plot, dots_down }

// The places are the cells where the text may start, with the best first.
pub type CurveLabel { text: Text, style: Style, places: List<(Int, Int)> }

// A percentage sits on its curve, which is only a guide. But wet coils run along the saturation
// curve, so its label stands this many columns to the left, where there's no air to draw.
const saturation_gap = 3

// A shallow curve can reach across that gap, so the space keeps its dots off the last letter.
const saturation_text = "saturation "

pub fn CurveLabel.new(percent: Int, dots: [Dot], style: Style, plot_rows: Size) -> CurveLabel {
  text: Text = if percent == 100 { saturation_text } else { "{percent}%" }
  gap = if percent == 100 { saturation_gap } else { 0 }
  places = upper_half(dots, plot_rows).map(((column, row)) => (column + 1 - gap - text.size, row))
  CurveLabel { text, style, places }
}

// A curve's cells, from where it leaves the chart to halfway down. Below that the curves run
// together, so a label could be taken for another's.
fn upper_half(dots: [Dot], plot_rows: Size) -> List<(Int, Int)> {
  end = dots.last_where(dot => dot.y >= 0) else return []
  halfway = (end.y + plot_rows * dots_down) / 2
  dots.filter(dot => 0 <= dot.y <= halfway).map(dot => dot.cell()).reversed()
}

// Has the rows' labels keep off this one's best place, if they can.
pub fn CurveLabel.reserve(self, edit plot: Plot) {
  (column, row) = @places.first() else return
  plot.reserve(column, row, @text)
}

// Writes the label at the best place where it's whole, if there is one.
pub fn CurveLabel.write(self, edit plot: Plot, dialog_sides: [Int]) {
  width = @text.size
  for (column, row) in @places {
    if dialog_sides.any(side => column < side < column + width) { continue }
    if plot.has_room(column, row, width) { return plot.write(column, row, @text, @style) }
  }
}
