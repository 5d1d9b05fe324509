import test_tabs
import ../helpers { listed_throws, open_page, shown_aim, sky }

with test_tabs

// A finger that drags doesn't take the focus from a field.
test "a speed that was typed gives way to one that's dragged" {
  tab = open_page()
  tab.type("Speed in km/s", "5")
  tab.finger_down(sky, 200.0, 200.0)
  tab.finger_move(sky, 400.0, 150.0)
  tab.finger_up()
  (degrees, speed) = shown_aim(tab)
  expect listed_throws(tab) == ["Dancing… {degrees}° at {speed} km/s"]
}
