// The bubbles are painted only while they move. The glitter never rests, so it has its own canvas.
import browser
import ../paint/glitter { paint_glitter }
import ../paint/pen { fresh_pen }
import ../paint/purchases { paint_purchases }
import ../scene/layout { Layout }
import ../scene/motion { Motion }
import ../spending

// This is longer than any movement takes.
const skip_seconds = 60.0

var motion = Motion()
pub live has_columns = @motion.gathered() > 0.9

task start_over {
  restart on spending.lake

  @motion = Motion()
}

fn prefers_stillness() -> Bool { Window.matches_media("(prefers-reduced-motion: reduce)") }

pub view Bubbles(layout: Layout) {
  task animate {
    restart on layout, spending.melted

    await next_draw()
    height = layout.depths.height()
    pen = fresh_pen(document.element("canvas#bubbles"), layout.width, height) else return
    if prefers_stillness() { @motion.advance(skip_seconds, spending.melted) }
    var last_frame: F64? = none
    loop {
      pen.clear_rect(0, 0, layout.width, height)
      paint_purchases(pen, layout, @motion)
      if @motion.has_settled(spending.melted) { return }
      now = await Window.next_frame()
      @motion.advance((now - (last_frame else now)) / 1000.0, spending.melted)
      last_frame = now
    }
  }

  columns = layout.columns.size.with_noun("column", "columns")
  loose = layout.loose.size.with_noun("loose bubble", "loose bubbles")

  <canvas id="bubbles" role="img" aria-label="A frozen lake with {columns} and {loose}"></canvas>
}

pub view Glitter(layout: Layout) {
  task animate {
    restart on layout, spending.melted

    await next_draw()
    height = layout.depths.height()
    pen = fresh_pen(document.element("canvas#glitter"), layout.width, height) else return
    frozen = layout.columns.filter(column => not spending.melted.has(column.stack.id()))
    var now = 0.0
    loop {
      pen.clear_rect(0, 0, layout.width, height)
      paint_glitter(pen, frozen, now / 1000.0)
      if prefers_stillness() or frozen.is_empty() { return }
      now = await Window.next_frame()
    }
  }

  <canvas id="glitter" aria-hidden="true"></canvas>
}
