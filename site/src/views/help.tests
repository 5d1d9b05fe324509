import test_tabs { role }
import ../helpers { open_page }

with test_tabs

test "the help explains ghosts, nudges, parting and links" {
  tab = open_page()
  tab.click("How it works")
  for words in [
    "Pin as ghost",
    "Aim up, Aim down, Faster and Slower",
    "over 5 AU from its ghost",
    "A link from Share this aim brings its ghost",
  ] {
    expect tab.has_text(role(:dialog), words)
  }
}
