// When a click takes its row or its question away, the second half of a double click lands on the
// next one, which the person didn't mean.
pub fn is_single(click: PointerEvent) -> Bool { click.click_count <= 1 }
