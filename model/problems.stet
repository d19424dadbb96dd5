// Why a statement is broken.

pub type Reason = invalid_utf8 | unclosed_string | unclosed_iri | bad_escape | bad_iri | bad_word

Reason is Shown {
  fn text(self) -> Text {
    match self {
      :invalid_utf8 => "this isn't valid UTF-8"
      :unclosed_string => "this string isn't closed"
      :unclosed_iri => "this IRI has no closing '>'"
      :bad_escape => "this has an invalid backslash escape"
      :bad_iri => "this IRI has a space or another character that isn't allowed"
      :bad_word => "this isn't a name, a number or a keyword"
    }
  }
}
