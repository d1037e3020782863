// Turns held keys and a held pointer into what she's asked to do.
import ./rules/walker { Intent }

// No key has this code.
const back_button = "Back button"

type Move = forward | back | left | right

// Keys go by their place on the keyboard, so W, A, S and D work in any layout.
table move_for(code: Str) -> Move? {
  "ArrowUp" or "KeyW"    => Move.forward
  "ArrowDown" or "KeyS"  => Move.back
  "ArrowLeft" or "KeyA"  => Move.left
  "ArrowRight" or "KeyD" => Move.right
  else                   => none
}

// `across` runs from -1 at the picture's left edge to 1 at its right.
data Pointer { id: Int, across: F64 }

var held_keys = Map<Text, Move>()
var pointer: Pointer? = none

// She walks toward a held pointer, but turns on the spot if it's near either edge.
pub fn intent() -> Intent {
  if @held_keys.is_empty() and @pointer is some(held) {
    return Intent { walk: ((0.8 - held.across.abs()) * 4.0).clamp(0.0, 1.0), turn: held.across }
  }

  Intent { walk: weight(:forward) - weight(:back), turn: weight(:right) - weight(:left) }
}

fn weight(move: Move) -> F64 {
  if @held_keys.any((_, held) => held == move) { 1.0 } else { 0.0 }
}

pub fn press_key(event: KeyEvent) {
  // These belong to the browser, and a Mac doesn't report keys that are let go under Command.
  if event.ctrl or event.alt or event.meta { return release_all() }
  move = move_for(event.code) else return
  event.prevent_default()

  // After `release_all`, a key that's still down has to be pressed afresh.
  if not event.repeat { @held_keys[event.code] = move }
}

pub fn release_key(event: KeyEvent) { _ = @held_keys.swap_remove(event.code) }

// The Back button is held as if it were another down arrow.
pub fn press_back() { @held_keys[back_button] = :back }

pub fn release_back() { _ = @held_keys.swap_remove(back_button) }

pub fn press_pointer(event: PointerEvent) {
  if event.button == 0 and @pointer is none { @pointer = pointer_of(event) }
}

pub fn move_pointer(event: PointerEvent) {
  if @pointer?.id == event.id { @pointer = pointer_of(event) }
}

pub fn release_pointer(event: PointerEvent) {
  if @pointer?.id == event.id { @pointer = none }
}

fn pointer_of(event: PointerEvent) -> Pointer {
  Pointer { id: event.id, across: (2.0 * event.x / max(event.width, 1.0) - 1.0).clamp(-1.0, 1.0) }
}

pub fn release_all() {
  @held_keys = Map()
  @pointer = none
}

// A key that's let go in another window is never reported.
task release_on_blur {
  loop {
    await Window.wait_for(["blur"])
    release_all()
  }
}
