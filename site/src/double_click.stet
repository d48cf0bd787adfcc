// What's under the pointer can change between the halves of a double click, so the buttons that
// would then lose something ignore the second half.
//
// Stet's page drops that half by itself if the first one pressed another control, which covers
// "Show me how" followed by "Stop watching", and the reverse. This adds the rest:
// - "Pause and aim" and "Throw" are one control, so a double click would spend a favor.
// - The first half may press no control. If it's on the street just as the ending opens, the second
//   could leave the ending and lose the picture.
// - Stet promises its drop for only half a second, and a system can allow a slower double click.
pub fn is_second_half(event: PointerEvent) -> Bool { event.click_count == 2 }
