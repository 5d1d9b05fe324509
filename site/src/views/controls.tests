import test_tabs
import test_tabs { BrowserTab }
import ../helpers { listed_throws, map, open_page, shown_aim, sky }

with test_tabs

// A finger that drags doesn't take the focus from a field.
test "a speed that was typed gives way to one that's dragged" {
  tab = open_page()
  tab.type("Speed in km/s", "5")
  tab.finger_down(sky, 200.0, 200.0)
  tab.finger_move(sky, 400.0, 150.0)
  tab.finger_up()
  (degrees, speed) = shown_aim(tab)
  expect listed_throws(tab) == ["Dancing… {degrees}° at {speed} km/s"]
}

test "what's being typed is left as it is, though it moves the aim" {
  tab = open_page()
  tab.type("Speed in km/s", "0.5")
  expect tab.value("Speed in km/s") == "0.5" and tab.value("Speed") == "1"
}

fn drag_finger(tab: BrowserTab, target: Str) {
  box = tab.bounding_box(target)
  tab.finger_down(target, box.width * 0.3, box.height * 0.5)
  tab.finger_move(target, box.width * 0.6, box.height * 0.4)
  tab.finger_up()
}

test "whatever has been typed, and however the aim is then moved, the fields show what's thrown" {
  set_time_limit(120s)
  tab = open_page()
  for (field, slider) in [("Aim in °", "Aim"), ("Speed in km/s", "Speed")] {
    for typed in ["5", "-", "500"] {
      for way in ["slider", "drag", "tap the sky", "tap the map"] {
        tab.press_in("Throw", "a")
        tab.type(field, typed)
        match way {
          "slider" => drag_finger(tab, slider)
          "drag" => drag_finger(tab, sky)
          "tap the sky" => tab.tap(sky)
          else => tab.tap(map)
        }

        (degrees, speed) = shown_aim(tab)
        tab.click("Throw")
        expect listed_throws(tab)[0] == "Dancing… {degrees}° at {speed} km/s"
      }
    }
  }
}
