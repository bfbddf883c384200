// Makes a double press of any button act once.
//
// The first half may rename the button, move it or scroll the page, so the second half can land on
// anything. It's therefore dropped at the window, before any control hears it.
import browser

const double_press_time = 500ms

// How many pixels apart the two halves may be.
const double_press_reach = 40.0

data Press { button: browser.Element, event: MouseEvent }

// The latest press, if it was on a button. A second half doesn't take its place.
var first: Press? = none

pub var is_second_half = false

// A touch's click comes after the finger has lifted, so a second half lasts through this too.
action await_second_half() {
  restart if running

  // On a slow phone, the second half may be queued behind the first one's work.
  _ = await Window.next_frame()
  await sleep(double_press_time)
  @is_second_half = false
}

pub fn drop_second_halves() {
  window.on_pointerdown(event => begin(event), capture: true)
  window.on_keydown(event => press_key(event), capture: true)
  window.on_mousedown(event => drop_if_second(event), capture: true)
  window.on_click(event => click(event), capture: true)
  window.on_pointerup(_ => await_second_half(), capture: true)
  window.on_keyup(_ => await_second_half(), capture: true)
  window.on_pointercancel(_ => {
    @first = none
    await_second_half()
  }, capture: true)
}

fn begin(event: Event) {
  @is_second_half = await_second_half.running and @first is some(press) and repeats(press, event)
  await_second_half.stop()
  if not @is_second_half { @first = press_of(event) }
  drop_if_second(event)
}

fn press_key(event: KeyboardEvent) {
  if not event.repeat { return begin(event) }

  // Enter has pressed its button by the time that it repeats, but Space does so as it's let go.
  if event.key == "Enter" and @first is not none { @is_second_half = true }
  drop_if_second(event)
}

// A key's button is known only here, since Enter in a field presses its form's.
fn click(event: Event) {
  if @first is none { @first = press_of(event) }
  await_second_half()
  drop_if_second(event)
}

fn press_of(event: Event) -> Press? {
  button = try event.target_element?.closest("button, [role=button]")
  Press { button, event: try event.as<MouseEvent>() }
}

fn repeats(press: Press, event: Event) -> Bool {
  is_same_button = press.button.contains(event.target_element)

  // Turning a table's pages changes nothing, so each press counts.
  if is_same_button and press.button.matches(".pager button") { return false }
  if event.as<KeyboardEvent>() is some(key) { return key.key == "Enter" or key.key == " " }
  is_same_button or (event.as<MouseEvent>() is some(pointer) and is_near(pointer, press.event))
}

fn is_near(one: MouseEvent, other: MouseEvent) -> Bool {
  (one.client_x - other.client_x).hypot(one.client_y - other.client_y) <= double_press_reach
}

fn drop_if_second(event: Event) {
  if not @is_second_half { return }
  event.prevent_default()
  event.stop_immediate_propagation()
}
