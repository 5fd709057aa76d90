import browser
import ../paint/ice { paint_ice }
import ../paint/pen { fresh_pen }
import ../paint/shore { paint_shore }

pub type Scenery = shore | ice

// Fills its parent with scenery, which is painted again only when its size changes.
pub view Backdrop(scenery: Scenery) {
  <canvas
    class="backdrop"
    aria-hidden="true"
    on.mount={ResizeObserver(_ => paint(element, scenery)).observe(element)}
  ></canvas>
}

fn paint(canvas: HTMLCanvasElement, scenery: Scenery) {
  (width, height) = (F64(canvas.client_width), F64(canvas.client_height))
  pen = fresh_pen(canvas, width, height) else return
  match scenery {
    :shore => paint_shore(pen, width, height)
    :ice => paint_ice(pen, width, height)
  }
}
