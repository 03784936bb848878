// A pen counts as a finger, since a browser scrolls and allows sound in the same way for both.
pub fn is_finger(event: PointerEvent) -> Bool { event.touch or event.pen }
