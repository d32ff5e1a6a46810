// Where the focus goes after something is done, and what's scrolled into sight.
import ./rules/season { Phase }

// The views give these ids to the elements that this file steers to.
pub const lawn_id = "lawn"
pub const heading_id = "step"
pub const build_button_id = "build"
pub const jot_field_id = "jot"
pub const word_form_id = "spelling"
pub const word_field_id = "word"
pub const reveal_buttons_id = "onward"

// Readies the page for this step, since the control that led to it is gone.
pub fn begin_step(phase: Phase) {
  scroll_to_step(phase)
  Window.focus(if phase is :spelling(_, _) { field_or_heading(word_field_id) } else { heading_id })
}

pub fn return_to_jotter() { Window.focus(field_or_heading(jot_field_id)) }

// Once an apple or a jotting has been clicked, Enter is for the word, whatever had the focus. One
// that's pressed by a key keeps the focus.
pub fn return_to_word(click: PointerEvent) {
  is_by_key = click.click_count == 0

  // Taking the focus from the field would put away a keyboard that the player has brought up.
  if is_by_key or has_focus(word_field_id) { return }
  target = field_or_heading(word_field_id, is_tap: click.touch)
  if not has_focus(target) { Window.focus(target) }
}

// On a touch screen, a field's focus brings up a keyboard that would cover the apples, so the
// step's heading stands in for it. A laptop's screen counts too, when it's tapped.
fn field_or_heading(field_id: Str, is_tap: Bool = false) -> Str {
  if is_tap or Window.matches_media("(pointer: coarse)") { heading_id } else { field_id }
}

fn has_focus(id: Str) -> Bool {
  Window.find("#{id}", "id").any(((_, is_focused)) => is_focused)
}

fn scroll_to_step(phase: Phase) {
  match phase {
    :fencing => scroll_to_lawn_with(build_button_id)
    :choosing(_) => scroll_to_lawn_with(heading_id)
    :spelling(_, _) => scroll_to_lawn_with(word_form_id)
    :revealed(_) | :over => {}
  }
}

pub fn scroll_to_look_back() { scroll_to_lawn_with(reveal_buttons_id) }

// On a phone, a button may be a long way below the lawn that it changes. If the two don't both fit,
// the lawn wins.
fn scroll_to_lawn_with(id: Str) {
  Window.scroll_into_view(id)
  Window.scroll_into_view(lawn_id)
}
