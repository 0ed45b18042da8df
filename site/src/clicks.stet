// The rule that a double click counts as one.

// The second click would undo what the first had begun. It would cross or swap straight back, turn
// a glide aside, or press whatever had taken the first one's place, as Stop takes Retrace's. A
// button that's pressed by a key has no clicks, so it passes.
pub fn is_first_click(event: PointerEvent) -> Bool { event.click_count < 2 }
