// The addresses in href and conref, and the paths of the files that they name.

const scheme_chars = ascii_set_where(c => c is 'a'..='z' | 'A'..='Z' | '0'..='9' | '+' | '-' | '.')
const path_chars = ascii_set_where(c => c is 'a'..='z' | 'A'..='Z' | '0'..='9' | '-'..='/' | '_')

// Returns true for an address such as https://example.com/a, which is more than a path.
pub fn is_remote(address: Str) -> Bool {
  address.starts_with("//") or address.trim_start_chars(scheme_chars).starts_with(":")
}

pub fn is_web(address: Str) -> Bool {
  start = address.lower_ascii()
  ["http:", "https:", "ftp:", "mailto:", "//"].any(scheme => start.starts_with(scheme))
}

// Returns true for #. and #./id, which mean whichever topic they end up in.
pub fn is_same_topic(address: Str) -> Bool { address == "#." or address.starts_with("#./") }

// Returns true for an address such as a.dita#topic/figure, which leads inside a topic.
pub fn names_member(address: Str) -> Bool { fragment(address).has('/') }

// Returns what follows an address's #, which is empty if there's none.
pub fn fragment(address: Str) -> Text {
  encoded = address.cut('#').1 else ""
  encoded.percent_decode() else encoded
}

// Respells an address that was written in the file at `base`, so that it leads to the same place
// from the folder that `base` is relative to.
pub fn rebase(address: Str, base: Str) -> Text {
  if is_remote(address) or is_same_topic(address) or address.starts_with("/") { return address }
  (path, _) = address.cut_in(ascii_set("?#"))
  if path.is_empty() { return base + address }
  slash = if path.ends_with("/") { "/" } else { "" }
  normalize("{base}/../{path}") + slash + address[path.size..]
}

// Returns the absolute path of the file that an address names. Each file has one such spelling.
pub fn file_path(address: Str, folder: Str) -> Text {
  (encoded, _) = address.cut('#')
  path = encoded.percent_decode() else encoded  // A stray % stands for itself.
  normalize(if path.starts_with("/") { path } else { "{folder}/{path}" })
}

// Returns the address of a file as seen from a folder. Both are absolute paths.
pub fn address_of(path: Str, folder: Str) -> Text {
  relative_path(path, folder).percent_encode(keep: path_chars)
}

pub fn relative_path(path: Str, folder: Str) -> Text {
  to = names(path)
  start = names(folder)
  var common = 0
  while common < min(to.size, start.size) and to[common] == start[common] { common += 1 }
  "../".repeat(start.size - common) + to[common..].join("/")
}

// Returns the file's extension in lower case, or none if it hasn't one.
pub fn extension(address: Str) -> Text? {
  name = try names(address.cut('#').0).last()
  (try name.cut_last('.').1).trim().lower_ascii()
}

fn names(path: Str) -> List<Str> { path.split('/').filter(name => name != "" and name != ".") }

fn normalize(path: Str) -> Text {
  is_absolute = path.starts_with("/")
  var kept = List<Str>()
  for name in names(path) {
    if name == ".." and kept.last() is some(last) and last != ".." {
      _ = kept.pop()
    } else if name != ".." or not is_absolute {
      kept.push(name)
    }
  }

  if is_absolute { "/" + kept.join("/") } else if kept.is_empty() { "." } else { kept.join("/") }
}
