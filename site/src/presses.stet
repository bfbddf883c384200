// Makes a double press act once, on any button that doesn't ask to count every press.
//
// A Stet page already drops a second click, but only if the first put another control in its place.
// Quick presses on one control all count there, and so do quick keys. So "Add to tally" would add
// two trees, and "Save tree" would save one and then, under its new name, add another.
//
// The first half may also move the button or scroll the page, so the second half can land on
// anything. It's therefore dropped at the window, before any control hears it.
import browser

const double_press_time = 500ms

// How many pixels apart the two halves may be.
const double_press_reach = 40.0

// How a button takes quick presses. A view gives a kind's name in `data-presses`, on the button or
// round it, and a button that has none is ordinary.
pub type Kind = ordinary | undo_or_redo | paging

// Whether a press counts however soon it follows another. `later` is none if it's on no button.
table always_counts(earlier: Kind, later: Kind?, is_same_button: Bool) -> Bool {
  :undo_or_redo | some(:undo_or_redo) | _    => true
  :paging       | _                   | true => true
  _             | _                   | _    => false
}

data Press { button: browser.Element, kind: Kind, event: Event }

// The latest press that a run of presses can go on from, if it was on a button.
var latest: Press? = none

// Whether the present press does nothing. That's so of the second half of a double press, of the
// repeats of a held Enter, and of a key that goes on after it took the last step of Undo or Redo.
pub var is_dropping = false

// While this runs, a new press may be a second half. A touch's click comes after the finger has
// lifted, so the dropping lasts through this too.
action await_second_half() {
  restart if running

  // On a slow phone, the second half may be queued behind the first one's work.
  _ = await Window.next_frame()
  await sleep(double_press_time)
  @is_dropping = false
}

pub fn drop_extra_presses() {
  window.on_pointerdown(event => begin(event), capture: true)
  window.on_keydown(event => press_key(event), capture: true)
  window.on_mousedown(event => drop_if_extra(event), capture: true)
  window.on_click(event => click(event), capture: true)
  window.on_pointerup(_ => await_second_half(), capture: true)
  window.on_keyup(_ => await_second_half(), capture: true)
  window.on_pointercancel(_ => {
    @latest = none
    await_second_half()
  }, capture: true)
}

fn begin(event: Event) {
  press = press_of(event)
  @is_dropping = @latest is some(earlier)
    and (is_second_half(earlier, event, press?.kind) or is_past_last_step(earlier, event))
  await_second_half.stop()

  // A run on Undo or Redo can begin with a dropped press, or all the rest would be dropped too.
  if not @is_dropping or press?.kind == :undo_or_redo { @latest = press }
  drop_if_extra(event)
}

fn press_key(event: KeyboardEvent) {
  if not event.repeat { return begin(event) }

  // Enter has pressed its button by the time that it repeats, but Space does so as it's let go.
  if event.key == "Enter" and @latest is not none { @is_dropping = true }
  drop_if_extra(event)
}

// Enter in a field presses its form's button, which is known only here.
fn click(event: Event) {
  if @latest is none { @latest = press_of(event) }
  await_second_half()
  drop_if_extra(event)
}

fn drop_if_extra(event: Event) {
  if not @is_dropping { return }
  event.prevent_default()
  event.stop_immediate_propagation()
}

fn press_of(event: Event) -> Press? {
  if event.as<KeyboardEvent>() is some(key) and not is_pressing(key) { return none }
  button = try event.target_element?.closest("button, [role=button]")
  kind = Kind.all.first_where(it => button.closest("[data-presses={it.name}]") is not none)
  Press { button, kind: kind else :ordinary, event }
}

fn is_pressing(event: KeyboardEvent) -> Bool { event.key == "Enter" or event.key == " " }

fn is_second_half(earlier: Press, event: Event, kind: Kind?) -> Bool {
  if not await_second_half.running { return false }
  is_same_button = earlier.button.contains(event.target_element)
  if always_counts(earlier.kind, kind, is_same_button) { return false }
  if event.as<KeyboardEvent>() is some(key) { return is_pressing(key) }
  is_same_button or is_near(event, earlier.event)
}

fn is_near(later: Event, earlier: Event) -> Bool {
  one = later.as<MouseEvent>() else return false
  other = earlier.as<MouseEvent>() else return false
  (one.client_x - other.client_x).hypot(one.client_y - other.client_y) <= double_press_reach
}

// The last step disables Undo or Redo, which then loses the focus. Further presses of that key are
// dropped however late they come, or Space would scroll the page.
fn is_past_last_step(earlier: Press, event: Event) -> Bool {
  key = event.as<KeyboardEvent>()?.key else return false
  earlier.kind == :undo_or_redo
    and earlier.event.as<KeyboardEvent>()?.key == key
    and event.target_element?.matches("body, main") == true
}
