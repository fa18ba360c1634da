// A browser makes no click of a tap while another finger is down. A descent is played with two
// thumbs, so there the page makes those clicks itself, for every button.
import browser
import ./game

// Whether another finger was down when the latest one landed.
var is_crowded = false

pub fn click_on_taps(page: HTMLElement) {
  page.on_touchstart(event => @is_crowded = event.touches.size > 1, passive: true)
  page.on_touchend(event => {
    if not @is_crowded { return }
    for touch in event.changed_touches {
      if is_in_descent(event) and tapped_button(touch) is some(button) {
        // If a browser did click too, it would press this again, or whatever has taken its place.
        event.prevent_default()
        click(button)
      }
    }
  })
}

action click(button: HTMLElement) {
  overlap if running

  await button.click()
}

// That takes in a pause, for as long as a thumb from the descent is still down behind it.
fn is_in_descent(event: TouchEvent) -> Bool {
  match game.screen {
    :climbing => true
    :paused => event.touches.any(touch => landed_in(touch, "dialog") is none)
    :title | :survey => false
  }
}

// The button that a finger both landed on and lifted from.
fn tapped_button(touch: Touch) -> HTMLElement? {
  button = try (try landed_in(touch, "button")).as<HTMLElement>()
  if button.contains(document.element_from_point(touch.client_x, touch.client_y)) {
    button
  } else {
    none
  }
}

fn landed_in(touch: Touch, selector: Str) -> Element? {
  (try touch.target.as<Element>()).closest(selector)
}
