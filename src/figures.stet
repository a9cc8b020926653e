// A number as the report prints it.
pub fn printed(value: F64) -> Text {
  text = value.to_fixed(3)
  if text == "-0.000" { "0.000" } else { text }
}
