// Makes a double press act once, on any button but Undo, Redo and those that turn a table's pages.
//
// The first half may rename the button, move it or scroll the page, so the second half can land on
// anything. It's therefore dropped at the window, before any control hears it.
import browser

const double_press_time = 500ms

// How many pixels apart the two halves may be.
const double_press_reach = 40.0

data Press { button: browser.Element, event: Event }

fn Press.is_undo_or_redo(self) -> Bool { @button.matches("#undo, #redo") }

// The latest press, if it was on a button. A second half takes its place only if it lands on Undo
// or Redo, so that the rest of a run of presses there counts.
var first: Press? = none

pub var is_second_half = false

// A touch's click comes after the finger has lifted, so a second half lasts through this too.
action await_second_half() {
  restart if running

  // On a slow phone, the second half may be queued behind the first one's work.
  _ = await Window.next_frame()
  await sleep(double_press_time)
  @is_second_half = false
}

pub fn drop_second_halves() {
  window.on_pointerdown(event => begin(event), capture: true)
  window.on_keydown(event => press_key(event), capture: true)
  window.on_mousedown(event => drop_if_second(event), capture: true)
  window.on_click(event => click(event), capture: true)
  window.on_pointerup(_ => await_second_half(), capture: true)
  window.on_keyup(_ => await_second_half(), capture: true)
  window.on_pointercancel(_ => {
    @first = none
    await_second_half()
  }, capture: true)
}

fn begin(event: Event) {
  @is_second_half = @first is some(press)
    and ((await_second_half.running and repeats(press, event)) or is_past_last_step(press, event))
  await_second_half.stop()
  if not @is_second_half or is_on_undo_or_redo(event) { @first = press_of(event) }
  drop_if_second(event)
}

fn press_key(event: KeyboardEvent) {
  if not event.repeat { return begin(event) }

  // Enter has pressed its button by the time that it repeats, but Space does so as it's let go.
  if event.key == "Enter" and @first is not none { @is_second_half = true }
  drop_if_second(event)
}

// Enter in a field presses its form's button, which is known only here.
fn click(event: Event) {
  if @first is none { @first = press_of(event) }
  await_second_half()
  drop_if_second(event)
}

fn press_of(event: Event) -> Press? {
  if event.as<KeyboardEvent>() is some(key) and not is_pressing(key) { return none }
  Press { button: try event.target_element?.closest("button, [role=button]"), event }
}

fn is_pressing(event: KeyboardEvent) -> Bool { event.key == "Enter" or event.key == " " }

fn is_on_undo_or_redo(event: Event) -> Bool { press_of(event)?.is_undo_or_redo() == true }

fn repeats(press: Press, event: Event) -> Bool {
  if press.is_undo_or_redo() and is_on_undo_or_redo(event) { return false }
  is_same_button = press.button.contains(event.target_element)

  // Turning a table's pages changes nothing, so each press counts.
  if is_same_button and press.button.matches(".pager button") { return false }
  if event.as<KeyboardEvent>() is some(key) { return is_pressing(key) }
  is_same_button or is_near(event, press.event)
}

// The last step disables Undo or Redo, which then loses the focus. Further presses of that key are
// dropped however late they come, or Space would scroll the page.
fn is_past_last_step(press: Press, event: Event) -> Bool {
  key = event.as<KeyboardEvent>()?.key else return false
  press.is_undo_or_redo()
    and press.event.as<KeyboardEvent>()?.key == key
    and event.target_element?.matches("body, main") == true
}

fn is_near(later: Event, earlier: Event) -> Bool {
  one = later.as<MouseEvent>() else return false
  other = earlier.as<MouseEvent>() else return false
  (one.client_x - other.client_x).hypot(one.client_y - other.client_y) <= double_press_reach
}

fn drop_if_second(event: Event) {
  if not @is_second_half { return }
  event.prevent_default()
  event.stop_immediate_propagation()
}
