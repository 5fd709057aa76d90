// The lake in cross-section. The bubbles are on a canvas, and the words are laid over it.
import browser
import locale
import ../scene/layout { Column, Layout, lay_out }
import ../spending
import ./bubble_tip { BubbleTip }
import ./canvases { Bubbles, Glitter }

var room = 0.0
live layout = lay_out(spending.lake, spending.today, @room)

pub view LakeView() {
  <section
    class="lake"
    aria-label="The lake"
    on.mount={ResizeObserver(_ => @room = F64(element.client_width)).observe(element)}
  >
    if @room > 0.0 and @layout is some(layout) { <Scene layout={layout}/> }
  </section>
}

view Scene(layout: Layout) {
  var pointer: (F64, F64)? = none

  task drop_tip {
    restart on layout

    @pointer = none
  }

  <div
    class="scene"
    class.forming={not canvases.has_columns}
    style.width="{layout.width}px"
    style.height="{layout.depths.height()}px"
    on.pointerenter={@pointer = (event.x, event.y)}
    on.pointermove={@pointer = (event.x, event.y)}
    on.pointerleave={if not event.touch { @pointer = none }}
    on.pointercancel={@pointer = none}
  >
    for mark in layout.depths.marks() key "{mark.month}" {
      <div class="mark" style.top="{mark.y}px" aria-hidden="true">
        <span>"{locale.month_name(mark.month.month, short: true)} {mark.month.year}"</span>
      </div>
    }
    <Bubbles layout={layout}/>
    if canvases.has_columns { <Glitter layout={layout}/> }
    for column in layout.columns key column.stack.id() { <ColumnButton column={column}/> }
    if canvases.has_columns
        and @pointer is some((x, y))
        and layout.bubble_at(x, y) is some(bubble) {
      <BubbleTip bubble={bubble} lake_width={layout.width}/>
    }
  </div>
}

// A real button lies over each column, so a keyboard or a screen reader can melt it too.
view ColumnButton(column: Column) {
  stack = column.stack
  price = spending.money(stack.latest().cents)

  <button
    class="plain column"
    style.left="{column.x - column.width / 2.0}px"
    style.width="{column.width}px"
    aria-label="Melt {stack.name()}, {price} {stack.rhythm().after_price}"
    aria-pressed={spending.melted.has(stack.id())}
    on.click={spending.melt_or_refreeze(stack.id())}
  >
    <span>{stack.name()}</span>
  </button>
}
