import test_tabs { role, wait }
import ./helpers { type_aim, open_page, shown_aim, verdict }

with test_tabs

test "a throw plays out, and only then is its ending told" {
  tab = open_page()
  type_aim(tab, "-4", "5")
  tab.click("Throw")
  wait(1s)
  expect verdict(tab) == []
  wait(8s)
  expect verdict(tab) == [
    "You leave with the red star",
    "Gold escapes after 34 years. You and red share an orbit of 5.4 AU.",
  ]
  expect tab.texts(role(:timer)) == ["Year 34 of 3,000"]
}

test "an encounter that outlasts the clock is undecided" {
  tab = open_page()
  type_aim(tab, "-24", "2")
  tab.click("Throw")
  wait(10s)
  expect verdict(tab)
    == ["Undecided", "The clock ran out at 3,000 years, and no ending was certain yet."]
  expect tab.texts(role(:timer)) == ["Year 3,000 of 3,000"]
}

test "the sliders and the fields agree, and a wrong entry becomes an aim that's allowed" {
  tab = open_page()
  tab.type("Aim", "12.5")
  tab.type("Speed", "7")
  expect shown_aim(tab) == ("12.500", "7.000")
  type_aim(tab, "-500", "fast")
  expect shown_aim(tab) == ("-36.000", "7.000")
  expect tab.value("Aim") == "-36"
  type_aim(tab, "", "0")
  expect shown_aim(tab) == ("-36.000", "1.000")
}
