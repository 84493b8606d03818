// Text that's copied from a phone or a web page brings direction marks and the like along.
import unicode

pub fn without_invisibles(text: Str) -> Text {
  if text.is_ascii() { return text }
  unicode.split_where(text, unicode.is_default_ignorable).join("")
}
