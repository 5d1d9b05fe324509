import json
import test_tabs { BrowserTab, css, open_blank_tab, open_tab, role, wait }
import ./rules/dots { Volley }

// Few frames a second make a film quick to test.
pub fn open_page(address: Str = "/") -> BrowserTab {
  tab = open_tab(address)
  tab.set_frame_rate(5)
  tab
}

pub fn open_with_saved(volleys: [Volley]) -> BrowserTab {
  tab = open_page()
  for i, volley in volleys { tab.store_file("volleys-1/{i}", json.encode(volley).bytes) }
  tab.reload()
  tab
}

// A touch screen has larger text and controls.
pub fn open_sized(width: Int, is_touch: Bool, height: Int = 740, address: Str = "/") -> BrowserTab {
  tab = open_blank_tab()
  if is_touch { tab.add_touch_screen() }
  tab.resize(width, height)
  tab.visit(address)
  tab.set_frame_rate(5)
  tab
}

pub fn type_aim(tab: BrowserTab, degrees: Str, speed: Str) {
  tab.type("Aim in °", degrees)
  tab.type("Speed in km/s", speed)
  tab.focus("Throw")
}

pub fn shown_aim(tab: BrowserTab) -> (Text, Text) {
  (tab.value("Aim in °"), tab.value("Speed in km/s"))
}

pub fn verdict(tab: BrowserTab) -> List<Text> { tab.texts(css(".verdict h2, .verdict p")) }

// This is none while there's no film. Each reading checks the clock's words too.
pub fn year_on_clock(tab: BrowserTab) -> Int? {
  clocks = tab.texts(role(:timer))
  year = number_in((try clocks.first()).words().list()[1])
  expect clocks == ["Year {year.with_commas()} of 3,000"]
  year
}

pub fn number_in(text: Str) -> Int { text.replace(",", "").to_int() else panic("not a number") }

// The newest comes first. Each ends with the × that dismisses it.
pub fn notices(tab: BrowserTab) -> List<Text> {
  tab.texts(css("[data-kind]")).map(text => text.replace(" ×", ""))
}

pub const sky = css("#sky")

// Where a point of space is on the stage while the player aims. The view is centered on x = -10,
// and fits 80 AU into 88% of the width, and 44 AU between margins of 60 and 110 pixels.
pub fn on_sky(tab: BrowserTab, x: F64, y: F64) -> (F64, F64) {
  box = tab.bounding_box(sky)
  scale = min(box.width * 0.88 / 80.0, (box.height - 170.0) / 44.0)
  (box.width / 2.0 + (x + 10.0) * scale, box.height / 2.0 - 25.0 - y * scale)
}

pub fn point_at_sky(tab: BrowserTab, x: F64, y: F64) {
  (across, down) = on_sky(tab, x, y)
  tab.point_at(sky, across, down)
}

pub fn is_aimed_near(tab: BrowserTab, degrees: F64, speed: F64) -> Bool {
  (shown_degrees, shown_speed) = shown_aim(tab)
  (shown_degrees.to_float() else return false).is_near(degrees, 0.4)
    and (shown_speed.to_float() else return false).is_near(speed, 0.1)
}

pub fn throw_at(tab: BrowserTab, degrees: Str, speed: Str) {
  type_aim(tab, degrees, speed)
  tab.click("Throw")
}

// The button is one that starts a film, such as Throw, a nudge or a listed throw.
pub fn click_and_skip(tab: BrowserTab, button: Str) {
  tab.click(button)
  tab.click("Skip to the end")
}

pub fn throw_and_skip(tab: BrowserTab, degrees: Str, speed: Str) {
  type_aim(tab, degrees, speed)
  click_and_skip(tab, "Throw")
}

pub const no_throws = "None yet. Each one will be here to watch again."
pub const first_listed = css(".throws li:first-child button")

pub fn listed_throws(tab: BrowserTab) -> List<Text> { tab.texts(css(".throws li")) }

pub const red_goal = "Steal the red star: met. Watch it again"

pub fn goals_met(tab: BrowserTab) -> List<Text> { tab.texts(css(".met strong")) }

pub fn goals_in_verdict(tab: BrowserTab) -> List<Text> { tab.texts(css(".verdict .badge")) }

pub const map = css("#map")

// Where an aim is on the whole map, which spans 74.88 degrees and 18.72 km/s.
pub fn on_map(tab: BrowserTab, degrees: F64, speed: F64) -> (F64, F64) {
  on_map_of_size(tab.bounding_box(map).width, degrees, speed)
}

pub fn on_map_of_size(size: F64, degrees: F64, speed: F64) -> (F64, F64) {
  (size * (0.5 + degrees / 74.88), size * (0.5 - (speed - 10.0) / 18.72))
}

pub fn click_map(tab: BrowserTab, pixel: (F64, F64)) {
  tab.point_at(map, pixel.0, pixel.1)
  tab.pointer_down()
  tab.pointer_up()
}

pub fn map_color(tab: BrowserTab, pixel: (F64, F64)) -> Text {
  color = tab.color_at(map, pixel.0, pixel.1)
  if color.a == 0 { "clear" } else { "#{color.r.hex(2)}{color.g.hex(2)}{color.b.hex(2)}" }
}

pub fn throw_count(tab: BrowserTab) -> Text { tab.texts(css("#throw-count")).join("") }

pub fn legend_total(tab: BrowserTab) -> Int { tab.texts(css(".legend .muted")).sum(number_in) }

pub fn ghost_line(tab: BrowserTab) -> Text { tab.texts(css(".pinned p")).join("") }

pub fn standing(tab: BrowserTab) -> Text { tab.texts(css(".clock .standing")).join("") }

pub const no_ghost = "No ghost. Pin a dance at its verdict."
pub const red_ghost = "Ghost: Stole red -4.000° at 7.000 km/s"
pub const gold_ghost = "Ghost: Stole gold -14.000° at 2.500 km/s"
pub const tightened_ghost = "Ghost: Tightened 18.500° at 2.400 km/s"
pub const tightened_link = "/?throw=twins_18501_2400&ghost=18500_2400"

pub fn throw_and_pin(tab: BrowserTab, degrees: Str, speed: Str) {
  throw_and_skip(tab, degrees, speed)
  tab.click("Pin as ghost")
}

pub fn clear(tab: BrowserTab, button: Str) {
  tab.click(button)
  tab.click("Clear")
}

pub const correction_notice = "A saved dot had an outdated ending, and has been corrected."

pub fn choose_couple(tab: BrowserTab, title: Str) { tab.click(css("[role=tab]", showing: title)) }

pub fn survey_briefly(tab: BrowserTab) {
  tab.click("Survey")
  wait(200ms)
  tab.click("Stop")
}
