import random
import test_tabs { BrowserTab, css }
import ../helpers {
  choose_couple, first_listed, listed_throws, map, open_page, shown_aim, sky, throw_count, type_aim,
  verdict,
}

with test_tabs

test "the sliders and the fields agree, and a number that's out of range goes to its limit" {
  tab = open_page()
  tab.type("Aim", "12.5")
  tab.type("Speed", "7")
  expect shown_aim(tab) == ("12.500", "7.000")
  type_aim(tab, "-500", "fast")
  expect shown_aim(tab) == ("-36.000", "fast")
  expect tab.value("Aim") == "-36" and tab.value("Speed") == "7"
  type_aim(tab, "", "0")
  expect shown_aim(tab) == ("", "1.000")
  expect tab.value("Aim") == "-36" and tab.value("Speed") == "1"
}

test "Enter throws once, however long it's held" {
  tab = open_page()
  tab.focus(each("Throw", "Speed in km/s"))
  tab.key_down("enter")
  tab.key_repeat("enter")
  tab.key_up("enter")
  expect throw_count(tab) == "1 throw"
}

// A finger that drags doesn't take the focus from a field.
test "a speed that was typed gives way to one that's dragged" {
  tab = open_page()
  tab.type("Speed in km/s", "5")
  tab.finger_down(sky, 200.0, 200.0)
  tab.finger_move(sky, 400.0, 150.0)
  tab.finger_up()
  (degrees, speed) = shown_aim(tab)
  expect listed_throws(tab) == ["Dancing… {degrees}° at {speed} km/s"]
}

test "what's being typed is left as it is, though it moves the aim" {
  tab = open_page()
  tab.type("Speed in km/s", "0.5")
  expect tab.value("Speed in km/s") == "0.5" and tab.value("Speed") == "1"
}

fn drag_finger(tab: BrowserTab, target: Str) {
  box = tab.bounding_box(target)
  tab.finger_down(target, box.width * 0.3, box.height * 0.5)
  tab.finger_move(target, box.width * 0.6, box.height * 0.4)
  tab.finger_up()
}

test "whatever has been typed, and however the aim is then moved, the fields show what's thrown" {
  set_time_limit(120s)
  tab = open_page()
  for (field, slider) in [("Aim in °", "Aim"), ("Speed in km/s", "Speed")] {
    for typed in ["5", "-", "500"] {
      for way in ["slider", "drag", "tap the sky", "tap the map"] {
        tab.press_in("Throw", "a")
        tab.type(field, typed)
        match way {
          "slider" => drag_finger(tab, slider)
          "drag" => drag_finger(tab, sky)
          "tap the sky" => tab.tap(sky)
          else => tab.tap(map)
        }

        (degrees, speed) = shown_aim(tab)
        tab.click("Throw")
        expect listed_throws(tab)[0] == "Dancing… {degrees}° at {speed} km/s"
      }
    }
  }
}

const angle_field = "Aim in °"
const speed_field = "Speed in km/s"
const both_fields = [angle_field, speed_field]
const advice = "Type a number, such as 7.5"

// The fields that are marked as wrong. Each has to be described by advice that's on show.
fn marked(tab: BrowserTab) -> List<Text> {
  var found = List<Text>()
  for field in both_fields {
    if tab.attribute(field, "aria-invalid") != "true" { continue }
    id = tab.attribute(field, "aria-describedby") else panic("it has no description")
    expect tab.texts(css("#{id}[role=alert]")) == [advice]
    found.push(field)
  }

  expect tab.count(css(".dial"), showing: advice) == found.size
  found
}

test "a comma is a decimal point" {
  tab = open_page()
  tab.type(angle_field, "-6,544")
  tab.type(speed_field, "18,207")
  tab.press("enter")
  tab.click("Skip to the end")
  expect listed_throws(tab) == ["Stole gold -6.544° at 18.207 km/s"]
}

test "what isn't a number throws nothing, and stays in its field with some advice" {
  (field, text) = each(
    (speed_field, "1o.5"),
    (speed_field, "7..5"),
    (speed_field, "1,2,3"),
    (speed_field, "-"),
    (speed_field, ""),
    (angle_field, "-4.000°"),
  )

  tab = open_page()
  tab.resize(390, 800)
  if field == speed_field {
    tab.type(field, text)
  } else {
    tab.type(field, "")
    tab.paste(field, text)
  }

  expect marked(tab) == []
  tab.press("enter")
  expect throw_count(tab) == "0 throws" and marked(tab) == [field]
  tab.click("Throw")
  tab.press("t")
  expect throw_count(tab) == "0 throws" and marked(tab) == [field] and tab.value(field) == text
  expect not tab.overflows_horizontally(css("html"))
}

test "the advice goes when the text is corrected, or a replay sets the very same aim" {
  tab = open_page()
  tab.type(angle_field, "-4")
  tab.type(speed_field, "x")
  tab.press("enter")
  expect throw_count(tab) == "0 throws" and marked(tab) == [speed_field]
  tab.type(speed_field, "7")
  expect marked(tab) == []
  tab.press("enter")
  tab.click("Skip to the end")
  expect verdict(tab).last() == "Gold escapes after 33 years. You and red share an orbit of 6.3 AU."

  tab.type(speed_field, "x")
  tab.click("Stole red -4.000° at 7.000 km/s")
  expect tab.is_visible("Pause") and verdict(tab) == [] and marked(tab) == []
  expect shown_aim(tab) == ("-4.000", "7.000") and throw_count(tab) == "1 throw"
}

test "the advice is beside its field, and moves nothing from under the press that brings it up" {
  tab = open_page()
  width = each(320, 360, 390, 1280)
  tab.resize(width, 800)
  parts = css("canvas, input, button")
  before = tab.bounding_boxes(parts)
  type_aim(tab, "x", "y")
  expect marked(tab) == [angle_field, speed_field] and tab.bounding_boxes(parts) == before
  boxes = tab.bounding_boxes(css(".advice"))
  expect not boxes[0].overlaps(boxes[1])
  for at, box in boxes {
    field = tab.bounding_box(both_fields[at])
    expect 0.0 <= box.x < field.x < box.x + box.width <= F64(width)
    expect 0.0 <= field.y - (box.y + box.height) < 10.0
  }
}

// What's typed, and the aim and the speed that it stands for, worked out by hand.
const entries: List<(Text, List<Text>)> = [
  ("7,5", ["7.500", "7.500"]),
  ("1,000", ["1.000", "1.000"]),
  (" 12.3456 ", ["12.346", "12.346"]),
  ("-,25", ["-0.250", "1.000"]),
  ("500", ["36.000", "19.000"]),
  ("9,", ["9.000", "9.000"]),
  ("1,000.5", []),
  ("1 2", []),
  ("8 km/s", []),
  ("", []),
]

// A plain model of a field. Its text is the number that it stands for, or else just what was typed.
data ModelField { text: Text, is_number: Bool = true, is_marked: Bool = false }

fn model_of_shown_aim(tab: BrowserTab) -> List<ModelField> {
  (degrees, speed) = shown_aim(tab)
  [ModelField { text: degrees }, ModelField { text: speed }]
}

fn mark_wrong_ones(edit model: List<ModelField>) {
  for edit field in model { field.is_marked = not field.is_number }
}

fn type_an_entry(pick: Int, tab: BrowserTab, edit model: List<ModelField>) {
  at = pick % 2
  (text, numbers) = entries[pick / 2 % entries.size]
  tab.press_in(both_fields[at], "ctrl+a")
  if text.is_empty() { tab.press("backspace") } else { tab.paste(both_fields[at], text) }
  model[1 - at].is_marked = not model[1 - at].is_number
  model[at] = match numbers.get(at) {
    some(number) => ModelField { text: number }
    none => ModelField { ..model[at], text, is_number: false }
  }
}

fn try_to_throw(pick: Int, tab: BrowserTab, edit model: List<ModelField>) {
  before = throw_count(tab)
  match pick % 5 {
    0 | 1 => tab.press_in(both_fields[pick % 5], "enter")
    2 => tab.press_in("Speed", "enter")
    3 => tab.click("Throw")
    else => tab.press_in("Throw", "t")
  }

  mark_wrong_ones(edit model)
  expect (throw_count(tab) != before) == model.all(field => field.is_number)
  if throw_count(tab) != before {
    expect listed_throws(tab)[0] == "Dancing… {model[0].text}° at {model[1].text} km/s"
  }
}

fn set_aim_elsewhere(pick: Int, tab: BrowserTab, edit model: List<ModelField>) {
  if tab.is_visible("Aim again") { tab.click("Aim again") }
  before = throw_count(tab)
  match pick % 6 {
    0 => tab.type("Aim", if tab.value("Aim") == "3" { "4" } else { "3" })
    1 => tab.type("Speed", if tab.value("Speed") == "8" { "9" } else { "8" })
    2 => tab.click(sky)
    3 => tab.click(map)
    4 => tab.click(first_listed)
    else => drag_finger(tab, sky)
  }

  expect (throw_count(tab) != before) == (pick % 6 == 5)
  model = model_of_shown_aim(tab)
}

fn leave_aim_alone(pick: Int, tab: BrowserTab, edit model: List<ModelField>) {
  tab.focus("Throw")
  match pick % 4 {
    0 => tab.press("a")
    1 => tab.press("e")
    2 => for title in ["Long swing", "Twins"] { choose_couple(tab, title) }
    else => {
      tab.finger_down(sky, 200.0, 200.0)
      tab.cancel_touch()
    }
  }

  mark_wrong_ones(edit model)
}

test "through any mix of moves, a throw is at the numbers in the fields, or isn't made" {
  set_time_limit(180s)
  var chance = random.new(each(u64(1), 2, 3))
  tab = open_page()
  tab.click("Throw")  // This gives it one to replay.
  var model = model_of_shown_aim(tab)
  for _ in 0..60 {
    pick = chance.below(1200)
    match chance.below(8) {
      0..=3 => type_an_entry(pick, tab, edit model)
      4 | 5 => try_to_throw(pick, tab, edit model)
      6 => set_aim_elsewhere(pick, tab, edit model)
      else => leave_aim_alone(pick, tab, edit model)
    }

    found = marked(tab)
    for at, field in model {
      expect field.is_number or tab.value(both_fields[at]) == field.text
      expect found.has(both_fields[at]) == field.is_marked
    }
  }
}
