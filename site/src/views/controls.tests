import test_tabs
import test_tabs { BrowserTab, css }
import ../helpers { listed_throws, map, open_page, shown_aim, sky, throw_count, verdict }

with test_tabs

// A finger that drags doesn't take the focus from a field.
test "a speed that was typed gives way to one that's dragged" {
  tab = open_page()
  tab.type("Speed in km/s", "5")
  tab.finger_down(sky, 200.0, 200.0)
  tab.finger_move(sky, 400.0, 150.0)
  tab.finger_up()
  (degrees, speed) = shown_aim(tab)
  expect listed_throws(tab) == ["Dancing… {degrees}° at {speed} km/s"]
}

test "what's being typed is left as it is, though it moves the aim" {
  tab = open_page()
  tab.type("Speed in km/s", "0.5")
  expect tab.value("Speed in km/s") == "0.5" and tab.value("Speed") == "1"
}

fn drag_finger(tab: BrowserTab, target: Str) {
  box = tab.bounding_box(target)
  tab.finger_down(target, box.width * 0.3, box.height * 0.5)
  tab.finger_move(target, box.width * 0.6, box.height * 0.4)
  tab.finger_up()
}

test "whatever has been typed, and however the aim is then moved, the fields show what's thrown" {
  set_time_limit(120s)
  tab = open_page()
  for (field, slider) in [("Aim in °", "Aim"), ("Speed in km/s", "Speed")] {
    for typed in ["5", "-", "500"] {
      for way in ["slider", "drag", "tap the sky", "tap the map"] {
        tab.press_in("Throw", "a")
        tab.type(field, typed)
        match way {
          "slider" => drag_finger(tab, slider)
          "drag" => drag_finger(tab, sky)
          "tap the sky" => tab.tap(sky)
          else => tab.tap(map)
        }

        (degrees, speed) = shown_aim(tab)
        tab.click("Throw")
        expect listed_throws(tab)[0] == "Dancing… {degrees}° at {speed} km/s"
      }
    }
  }
}

const angle_field = "Aim in °"
const speed_field = "Speed in km/s"
const advice = "Type a number, such as 7.5"

// The fields that are marked as wrong. Each has to be described by advice that's on show.
fn marked(tab: BrowserTab) -> List<Text> {
  var found = List<Text>()
  for field in [angle_field, speed_field] {
    if tab.attribute(field, "aria-invalid") != "true" { continue }
    id = tab.attribute(field, "aria-describedby") else panic("it has no description")
    expect tab.texts(css("#{id}[role=alert]")) == [advice]
    found.push(field)
  }

  expect tab.count(css(".dial"), showing: advice) == found.size
  found
}

test "a comma is a decimal point" {
  tab = open_page()
  tab.type(angle_field, "-6,544")
  tab.type(speed_field, "18,207")
  tab.press("enter")
  tab.click("Skip to the end")
  expect listed_throws(tab) == ["Stole gold -6.544° at 18.207 km/s"]
}

test "what isn't a number throws nothing, and stays in its field with some advice" {
  (field, text) = each(
    (speed_field, "1o.5"),
    (speed_field, "7..5"),
    (speed_field, "1,2,3"),
    (speed_field, "-"),
    (speed_field, ""),
    (angle_field, "-4.000°"),
  )

  tab = open_page()
  tab.resize(390, 800)
  if field == speed_field {
    tab.type(field, text)
  } else {
    tab.type(field, "")
    tab.paste(field, text)
  }

  expect marked(tab) == []
  tab.press("enter")
  expect throw_count(tab) == "0 throws" and marked(tab) == [field]
  tab.click("Throw")
  tab.press("t")
  expect throw_count(tab) == "0 throws" and marked(tab) == [field] and tab.value(field) == text
  expect not tab.overflows_horizontally(css("html"))
}

test "the advice goes when the text is corrected, or a replay sets the very same aim" {
  tab = open_page()
  tab.type(angle_field, "-4")
  tab.type(speed_field, "x")
  tab.press("enter")
  expect throw_count(tab) == "0 throws" and marked(tab) == [speed_field]
  tab.type(speed_field, "7")
  expect marked(tab) == []
  tab.press("enter")
  tab.click("Skip to the end")
  expect verdict(tab).last() == "Gold escapes after 33 years. You and red share an orbit of 6.3 AU."

  tab.type(speed_field, "x")
  tab.click("Stole red -4.000° at 7.000 km/s")
  expect tab.is_visible("Pause") and verdict(tab) == [] and marked(tab) == []
  expect shown_aim(tab) == ("-4.000", "7.000") and throw_count(tab) == "1 throw"
}
