// The lake in cross-section. The bubbles are on a canvas, and the words are laid over it.
import browser
import locale
import ../paint/pen { fresh_pen }
import ../paint/purchases { paint_purchases }
import ../scene/layout { Layout, lay_out }
import ../spending

var room = 0.0
live layout = lay_out(spending.lake, @room)

pub view LakeView() {
  <section
    class="lake"
    aria-label="The lake"
    on.mount={ResizeObserver(_ => @room = F64(element.client_width)).observe(element)}
  >
    if @room > 0.0 and @layout is some(layout) {
      <div class="scene" style.width="{layout.width}px" style.height="{layout.depths.height()}px">
        for mark in layout.depths.marks() key "{mark.month}" {
          <div class="mark" style.top="{mark.y}px" aria-hidden="true">
            <span>"{locale.month_name(mark.month.month, short: true)} {mark.month.year}"</span>
          </div>
        }
        <Bubbles layout={layout}/>
        for column in layout.columns key column.stack.id() {
          <div
            class="column"
            style.left="{column.x - column.width / 2.0}px"
            style.width="{column.width}px"
          >
            <span>{column.stack.name()}</span>
          </div>
        }
      </div>
    }
  </section>
}

view Bubbles(layout: Layout) {
  task paint {
    restart on layout

    await next_draw()
    canvas = document.element("canvas#bubbles")
    pen = fresh_pen(canvas, layout.width, layout.depths.height()) else return
    paint_purchases(pen, layout)
  }

  columns = layout.columns.size.with_noun("column", "columns")
  loose = layout.loose.size.with_noun("loose bubble", "loose bubbles")

  <canvas id="bubbles" role="img" aria-label="A frozen lake with {columns} and {loose}"></canvas>
}
