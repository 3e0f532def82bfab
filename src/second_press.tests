// Saving an answer moves the cards about, so a second press on the same spot may land on another
// button. These tests need a layout, so they run in Chromium.
import test_tabs { BrowserTab, css }
import server/scenarios { TestClient, wait }
import ./calling { club_with_calls }
import ./main { play }

with scenarios, test_tabs

// Presses the middle of a button, and after `pause` presses whatever is at that spot by then.
fn press_twice(tab: BrowserTab, button: Str, pause: Duration) {
  tab.hover(button)
  for delay in [0s, pause] {
    wait(delay)
    tab.pointer_down()
    tab.pointer_up()
  }
}

test "a second press on Renewing doesn't renew the next member, and a later one does" {
  set_time_limit(5m)
  (width, pause) = (each(390, 1280), each(150ms, 350ms, 800ms))
  play(() => {
    tab = club_with_calls().ann.open_tab("/calls")
    tab.resize(width, 800)
    press_twice(tab, "Ned is renewing", pause)
    expect tab.texts(css(".call :is(.person strong, .badge)"))
      == ["Mo", "Not called yet", "Ned", "Renewed"]
    wait(2s)
    tab.click("Mo is renewing")
    expect tab.texts(css(".call .badge")) == ["Renewed", "Renewed"]
  })
}
