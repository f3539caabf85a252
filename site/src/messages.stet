// The toasts. In one column the controls scroll past them, so they move out of the way.
import page
import widgets/toasts

// A band across the window, in pixels.
data Gap { top: F64, height: F64 }

// If no gap is this tall, a message has to cover something to be read. This stops short of Place in
// the shortest window.
const last_resort = Gap { top: 0.0, height: 88.0 }

pub view Messages() {
  var gap = last_resort

  task dodge {
    await next_draw()
    loop {
      if tallest_gap() is some(found) {
        @gap = if found.height < last_resort.height { last_resort } else { found }
      }

      await Window.wait_for(["scroll", "resize"])
    }
  }

  <toasts.ToastList style.--gap-top="{@gap.top}px" style.--gap-height="{@gap.height}px"/>
}

// That's either between the top buttons and Place, or below the hand.
fn tallest_gap() -> Gap? {
  (nav, lookout, helm) = (try page.rect("nav"), try page.rect(".lookout"), try page.rect(".helm"))
  above = gap_between(nav.y + nav.height, lookout.y)
  below = gap_between(helm.y + helm.height, F64(Window.size().1))
  if above.height >= below.height { above } else { below }
}

fn gap_between(from: F64, to: F64) -> Gap {
  top = max(0.0, from)
  Gap { top, height: to - top }
}
