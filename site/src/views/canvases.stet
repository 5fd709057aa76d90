// The lake has three canvases, so that each movement paints only what it changes. The loose bubbles
// move once, the columns move whenever one melts, and the glitter never rests.
import browser
import ../paint/glitter { paint_glitter }
import ../paint/pen { fresh_pen }
import ../paint/purchases { paint_columns, paint_loose }
import ../scene/layout { Layout }
import ../scene/motion { Motion }
import ../spending

// This is longer than any movement takes.
const skip_seconds = 60.0

var motion = Motion()
live age = @motion.age
pub live has_columns = @motion.gathered() > 0.9

// A correction or a rename changes the lake too, but freezing it afresh would bring back the melted
// columns.
task start_over {
  restart on spending.statement.purchases

  @motion = Motion()
}

task move {
  run while not @motion.has_settled(spending.melted)

  var last_frame = await Window.next_frame()
  loop {
    now = await Window.next_frame()
    seconds = if prefers_stillness() { skip_seconds } else { (now - last_frame) / 1000.0 }
    @motion.advance(seconds, spending.melted)
    last_frame = now
  }
}

fn prefers_stillness() -> Bool { Window.matches_media("(prefers-reduced-motion: reduce)") }

pub view Bubbles(layout: Layout) {
  live height = layout.depths.height()

  task keep_loose_painted {
    restart on layout, @age

    await next_draw()
    pen = fresh_pen(document.element("canvas#loose"), layout.width, @height) else return
    paint_loose(pen, layout, @motion)
  }

  task keep_columns_painted {
    restart on layout, @motion

    await next_draw()
    pen = fresh_pen(document.element("canvas#columns"), layout.width, @height) else return
    paint_columns(pen, layout, @motion)
  }

  <canvas
    id="loose"
    role="img"
    aria-label={layout.loose.size.with_noun("loose bubble", "loose bubbles")}
  ></canvas>
  <canvas
    id="columns"
    role="img"
    aria-label={layout.columns.size.with_noun("column", "columns")}
  ></canvas>
}

pub view Glitter(layout: Layout) {
  task animate {
    restart on layout, spending.melted

    await next_draw()
    height = layout.depths.height()
    pen = fresh_pen(document.element("canvas#glitter"), layout.width, height) else return
    bright =
      layout.columns.filter(it => not it.has_stopped and not spending.melted.has(it.stack.id()))
    var now = 0.0
    loop {
      pen.clear_rect(0, 0, layout.width, height)
      paint_glitter(pen, bright, now / 1000.0)
      if prefers_stillness() or bright.is_empty() { return }
      now = await Window.next_frame()
    }
  }

  <canvas id="glitter" aria-hidden="true"></canvas>
}
