// The keys that are being held down. They go by position, so WASD works on any keyboard layout.
import browser

pub type Move = forward | backward | left | right | turn_left | turn_right | look_up | look_down

table move_of(code: Str) -> Move? {
  "KeyW" or "ArrowUp"    => :forward
  "KeyS" or "ArrowDown"  => :backward
  "KeyA"                 => :left
  "KeyD"                 => :right
  "KeyQ" or "ArrowLeft"  => :turn_left
  "KeyE" or "ArrowRight" => :turn_right
  "KeyR"                 => :look_up
  "KeyF"                 => :look_down
  else                   => none
}

var held = Set<Text>()

pub live is_any_held = @held.size > 0

pub fn press(event: KeyEvent) {
  if event.ctrl or event.meta or event.alt {
    // A Mac doesn't report a key that's let go while Command is down.
    release_all()
  } else if move_of(event.code) is not none and not is_taken(event) {
    event.prevent_default()
    @held.add(event.code)
  }
}

// The notebook's tabs use the arrow keys too.
fn is_taken(event: KeyEvent) -> Bool {
  browser.event_of(event.handle)?.default_prevented else false
}

pub fn release(event: KeyEvent) { @held.swap_remove(event.code) }

pub fn release_all() { @held = Set() }

// 1, -1 or 0, by which of two opposite moves is asked for.
pub fn axis(positive: Move, negative: Move) -> F64 { strength(positive) - strength(negative) }

fn strength(move: Move) -> F64 {
  if is_held(move) { 1.0 } else { 0.0 }
}

pub fn is_held(move: Move) -> Bool { @held.any(code => move_of(code) == move) }

// A key that's let go in another window is never reported.
task release_on_blur {
  loop {
    await Window.wait_for(["blur"])
    release_all()
  }
}
