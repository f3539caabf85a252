// The toasts. On an upright screen the controls scroll past them, so they move out of the way.
import page
import widgets/toasts

// A band across the window, in pixels.
data Gap { top: F64, height: F64 }

pub view Messages() {
  // Until the page is scrolled, this is over the map on any upright screen.
  var gap = Gap { top: 44.0, height: 280.0 }

  task dodge {
    loop {
      await Window.wait_for(["scroll", "resize"])
      if tallest_gap() is some(found) { @gap = found }
    }
  }

  <toasts.ToastList style.--gap-top="{@gap.top}px" style.--gap-height="{@gap.height}px"/>
}

// That's either between the top buttons and Place, or below the hand.
fn tallest_gap() -> Gap? {
  (nav, lookout, helm) = (try page.rect("nav"), try page.rect(".lookout"), try page.rect(".helm"))
  above = gap_between(nav.y + nav.height, lookout.y)
  below = gap_between(helm.y + helm.height, F64(Window.size().1))
  if above.height >= below.height { above } else { below }
}

fn gap_between(from: F64, to: F64) -> Gap {
  top = max(0.0, from)
  Gap { top, height: to - top }
}
