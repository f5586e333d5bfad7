// Says which files are pages, and of what kind.

pub type Kind = html | markdown | plain

// Returns none for a file that isn't a page.
pub fn kind_of(name: Str) -> Kind? {
  (_, extension) = name.cut_last('.')
  found = try extension
  if ["html", "htm"].any(known => found.equals_no_case_ascii(known)) { return :html }
  if ["md", "markdown"].any(known => found.equals_no_case_ascii(known)) { return :markdown }
  if found.equals_no_case_ascii("txt") { return :plain }
  none
}
