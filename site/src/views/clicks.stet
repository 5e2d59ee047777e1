// Stet ignores the second half of a double click if it lands on another control. This is for a
// button that stays where it is, and comes to stand for the next row or question.
pub fn is_single(click: PointerEvent) -> Bool { click.click_count <= 1 }
