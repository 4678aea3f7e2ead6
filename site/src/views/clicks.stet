// A click can close a form or replace a suggestion, and so bring something else under the pointer.
// The second half of a double click mustn't act on that.
pub fn is_first_click(click: PointerEvent) -> Bool { click.click_count <= 1 }
