// The lake in cross-section. The bubbles are on a canvas, and the words are laid over it.
import browser
import locale
import ../scene/layout { Bubble, Column, Layout, lay_out }
import ../spending
import ./bubble_tip { BubbleTip }
import ./canvases { Bubbles, Glitter }
import ./purchase_dialog

var room = 0.0
live layout = lay_out(spending.lake, spending.today, @room)

pub view LakeView() {
  <section
    class="lake"
    aria-label="The lake"
    on.mount={ResizeObserver(_ => @room = F64(element.client_width)).observe(element)}
  >
    if @room > 0.0 and @layout is some(layout) { <Scene layout={layout}/> }
  </section>
}

view Scene(layout: Layout) {
  var pointer: (F64, F64)? = none
  var tapped: Bubble? = none
  live pointed: Bubble? = if @pointer is some((x, y)) { layout.bubble_at(x, y) } else { none }

  fn point(at: (F64, F64)?) {
    @pointer = at
    @tapped = none
  }

  task drop_tip {
    restart on layout

    point(none)
  }

  fn correct(bubble: Bubble) {
    point(none)
    purchase_dialog.open_for(bubble.purchase)
  }

  // A finger can't hover, so its tap only brings up the tip, which has a button.
  fn press(is_touch: Bool) {
    bubble = copy @pointed else return
    if not canvases.has_columns or not is_loose(bubble) { return }
    if is_touch { @tapped = bubble } else { correct(bubble) }
  }

  <div
    class="scene"
    role="presentation"
    class.forming={not canvases.has_columns}
    style.width="{layout.width}px"
    style.height="{layout.depths.height()}px"
    on.pointerenter={@pointer = (event.x, event.y)}
    on.pointerdown={point((event.x, event.y))}
    on.pointermove={point((event.x, event.y))}
    on.pointerleave={if not event.touch { @pointer = none }}
    on.pointercancel={point(none)}
    on.click={press(event.touch)}
  >
    for mark in layout.depths.marks() key "{mark.month}" {
      <div class="mark" style.top="{mark.y}px" aria-hidden="true">
        <span>"{locale.month_name(mark.month.month, short: true)} {mark.month.year}"</span>
      </div>
    }
    <Bubbles layout={layout}/>
    if canvases.has_columns { <Glitter layout={layout}/> }
    for column in layout.columns key column.stack.id() { <ColumnButton column={column}/> }
    if canvases.has_columns and (@tapped else @pointed) is some(bubble) {
      <BubbleTip
        bubble={bubble}
        lake_width={layout.width}
        is_loose={is_loose(bubble)}
        is_tapped={@tapped is not none}
        on.correct={correct(bubble)}
      />
    }
  </div>
}

fn is_loose(bubble: Bubble) -> Bool { spending.lake.loose.has(bubble.purchase) }

// A real button lies over each column, so a keyboard or a screen reader can melt it too.
view ColumnButton(column: Column) {
  stack = column.stack
  price = spending.money(stack.latest().cents)

  <button
    class="plain column"
    style.left="{column.x - column.width / 2.0}px"
    style.width="{column.width}px"
    aria-label="Melt {stack.name()}, {price} {stack.rhythm().after_price}"
    aria-pressed={spending.melted.has(stack.id())}
    on.click={
      event.stop_propagation()
      spending.melt_or_refreeze(stack.id())
    }
  >
    <span>{stack.name()}</span>
  </button>
}
