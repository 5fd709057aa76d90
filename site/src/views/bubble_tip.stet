import locale
import ../scene/layout { Bubble, flatness }
import ../spending

const tip_width = 176.0

// Rings a bubble, and says which purchase it is. A loose one that was tapped gets a button too.
pub view BubbleTip(bubble: Bubble, lake_width: F64, is_loose: Bool, is_tapped: Bool, on.correct) {
  purchase = bubble.purchase
  (width, height) = (2.0 * bubble.radius + 8.0, 2.0 * bubble.radius * flatness + 8.0)
  left = max(0.0, min(bubble.x - tip_width / 2.0, lake_width - tip_width))

  <div
    class="ring"
    style.left="{bubble.x}px"
    style.top="{bubble.y}px"
    style.width="{width}px"
    style.height="{height}px"
  ></div>
  <div
    class="callout"
    style.left="{left}px"
    style.top="{bubble.y - height / 2.0}px"
    style.width="{tip_width}px"
  >
    <p class="tip">
      <strong>{purchase.shop.name}</strong>
      " {spending.money(purchase.cents)} on {locale.date(purchase.date)}"
    </p>
    if is_tapped {
      // The lake mustn't hear this press, or it would move the tip from under the finger.
      <button
        class="small"
        on.pointerdown={event.stop_propagation()}
        on.pointermove={event.stop_propagation()}
        on.click={
          event.stop_propagation()
          on.correct()
        }
      >
        "Correct"
      </button>
    } else if is_loose {
      <small>"Click to correct"</small>
    }
  </div>
}
