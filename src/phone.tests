// Checks that a club's screens fit on a phone.
import test_tabs { BrowserTab, css }
import ./friends { Friends }

pub const height = 700
const arrow_width = 24.0

// Visits each screen, such as "/games", and expects it to fit at each width. `check_more` is called
// before the tab moves on to the next.
pub fn check_screens(
  tab: BrowserTab,
  club: Friends,
  screens: [Text],
  widths: [Int],
  check_more: fn(),
) {
  tab.resize(widths[0], height)
  for screen in screens {
    tab.visit("/clubs/{club.id}{screen}")
    for width in widths {
      tab.resize(width, height)
      check_fits(tab, F64(width))
    }

    check_more()
  }
}

// Expects the screen, its bar of links, and anything that it draws in the season's picker, to fit.
fn check_fits(tab: BrowserTab, width: F64) {
  expect not tab.overflows_horizontally(css("html"))
  links = tab.bounding_box(css(".shell nav"))
  expect links.y + links.height <= F64(height) and links.x + links.width <= width
  if tab.count(css(".season-picker")) == 0 { return }

  picker = tab.bounding_box(css(".season-picker"))
  expect picker.x >= 0.0 and picker.x + picker.width <= width
  expect not tab.overflows_horizontally(css(".season-picker"))

  name = tab.bounding_box(css(".season-picker > .name"))
  expect picker.x < name.x and name.x + name.width <= picker.x + picker.width - arrow_width
  expect picker.y <= name.y and name.y + name.height <= picker.y + picker.height
}
