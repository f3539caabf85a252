// Checks where things are in the window.
import test_tabs { BoundingBox, BrowserTab, css }

pub fn is_within_width(box: BoundingBox, width: Int) -> Bool {
  box.x >= 0.0 and box.x + box.width <= F64(width)
}

pub fn expect_in_window(tab: BrowserTab, selector: Str, width: Int, height: Int) {
  for box in tab.bounding_boxes(css(selector)) {
    expect is_within_width(box, width)
    expect box.y >= 0.0 and box.y + box.height <= F64(height)
  }
}

// Every toast is in the window, and no message is over a top button, the hand or Place.
pub fn expect_controls_clear(tab: BrowserTab, width: Int, height: Int) {
  expect_in_window(tab, ".toast", width, height)
  controls = tab.bounding_boxes(css("nav button, .hand button, .tools button, .lookout button"))
  for box in tab.bounding_boxes(css(".toast, .notices, #notices")) {
    expect controls.all(it => are_apart(it, box))
  }
}

fn are_apart(a: BoundingBox, b: BoundingBox) -> Bool {
  a.x + a.width <= b.x or b.x + b.width <= a.x or a.y + a.height <= b.y or b.y + b.height <= a.y
}
