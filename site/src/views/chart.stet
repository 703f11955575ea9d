// The table's quarters as bars. It adds nothing for a screen reader, which has the table.
import ../rules/amounts
import ../rules/axis { Axis }
import ../rules/periods
import ../rules/quotients { Quotient }
import ../shown
import ../work/comparison { Cell, Line }
import ./labels

pub view Chart() {
  drawn = shown.lines.flat_map(
    line => line.quarter_cells().filter_map(cell => cell.outcome().quantity()?.height())
  )

  if drawn.is_empty() { return }

  scale = Axis.around(drawn)

  <figure aria-hidden="true">
    <div class="chart">
      for tick in scale.ticks() key "{tick}" {
        <div class="tick" style.bottom="{scale.percent(tick)}%">
          <span>{tick_label(tick)}</span>
        </div>
      }
      // This takes up the width of the longest label, since the labels themselves take none.
      <div class="gutter">"−{tick_label(max(scale.high, -scale.low))}"</div>
      for index, quarter in shown.quarters key quarter {
        <div class="group">
          for line in shown.lines {
            <div class="slot"><Bar line={line} cell={line.cells[index]} scale={scale}/></div>
          }
          <span class="name">{periods.quarter_name(quarter)}</span>
        </div>
      }
    </div>
    <figcaption>
      "Solid bars are reported, shaded ones derived and striped ones estimated."
    </figcaption>
  </figure>
}

fn tick_label(height: i128) -> Text {
  unit = shown.subject.unit() else return amounts.exact(height, shown.options.scale)
  Quotient.at_height(height, unit).full()
}

view Bar(line: Line, cell: Cell, scale: Axis) {
  :number(quantity, status) = cell.outcome() else return
  height = quantity.height()
  (bottom, top) = (scale.percent(min(0, height)), scale.percent(max(0, height)))

  <button
    class="plain column series-{labels.color_of(line.company_id)} {status.name}"
    class.selected={shown.is_selected(line.company_id, cell.column)}
    tabindex="-1"
    aria-label="Bar for {line.profile.name}, {cell.column.name()}"
    data-tip="{line.profile.name}: {quantity.rounded(shown.options.scale)}, {status.name}"
    style.bottom="{bottom}%"
    style.height="{top - bottom}%"
    on.click={shown.select(line.company_id, cell.column)}
  ></button>
}
