// Why a list of paths can't be made into a request.

// Each case holds the paths that it's about.
pub type RequestError =
  | different_pointers(Text, Text)
  | repeated(Text)
  | foreign_store(Text)
  | shared_byte_store(Text)
  | stride_too_large(Text)

pub fn RequestError.message(self) -> Text {
  match self {
    :different_pointers(first, other) =>
      "{other} isn't at a fixed distance from {first}, so it needs its own request"
    :repeated(path) => "{path} is listed twice"
    :foreign_store(path) => "{path} is another thread's, so it can't be stored"
    :shared_byte_store(path) =>
      "{path} shares a byte with another thread's field, so it can't be stored"
    :stride_too_large(path) => "an index's step in {path} is too large for any address space"
  }
}
