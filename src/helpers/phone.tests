// Measuring a page on a phone that's 360 pixels wide.
import test_tabs { BrowserTab, css }

// Whether the page needs no scrolling sideways, and these parts of it aren't cut off.
pub fn fits_phone(tab: BrowserTab, parts: Str) -> Bool {
  boxes = tab.bounding_boxes(css(parts))
  not tab.overflows_horizontally(css("html"))
    and not boxes.is_empty()
    and boxes.all(box => box.x >= 0.0 and box.x + box.width <= 360.0)
}
