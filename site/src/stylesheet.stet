// Reading a variable from the style sheets, so that what they say isn't said again in code.
import browser

pub fn variable(name: Str) -> Text {
  window.get_computed_style(document.document_element).get_property_value(name).trim()
}
