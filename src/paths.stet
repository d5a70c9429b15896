// Paths as text, with a slash between names and none at the end. "" is the folder that they're
// relative to, which for an absolute path such as "/a/b" is the top of the file system.

pub fn parent(path: Str) -> Str {
  (folder, name) = path.cut_last('/')
  if name is none { "" } else { folder }
}

pub fn name(path: Str) -> Str { path.cut_last('/').1 else path }

// Whether `path` begins with the folder's path and a slash.
pub spec fn is_below(path: Str, folder: Str) -> Bool {
  folder.size < path.size and path.starts_with(folder) and path[folder.size] == '/'
}

pub spec fn is_at_or_below(path: Str, top: Str) -> Bool { path == top or is_below(path, top) }

// The folders above `path`, nearest first, ending with "".
pub fn ancestors(path: Str) -> List<Text> {
  claim every folder: Text {
    if is_below(path, folder) { result.has(folder) }
  }

  var found = List<Text>(), rest = path
  while not rest.is_empty() {
    invariant every folder: Text {
      if is_below(path, folder) { found.has(folder) or is_below(rest, folder) }
    }

    rest = parent(rest)
    found.push(rest)
  }

  found
}

pub fn join(folder: Str, rest: Str) -> Text {
  if folder.is_empty() { rest } else { "{folder}/{rest}" }
}

// `path`, made relative to `folder` if it lies inside.
pub fn below(path: Str, folder: Str) -> Str? { (try path.strip_prefix(folder)).strip_prefix("/") }

pub fn is_within(path: Str, top: Str) -> Bool { path == top or below(path, top) is not none }

pub fn is_hidden(path: Str) -> Bool { path.starts_with(".") or path.contains("/.") }

expect name("a/b/c") == "c" and name("a") == "a"
expect ancestors("a/b/c") == ["a/b", "a", ""]
expect ancestors("/a/b") == ["/a", ""]
expect is_hidden(".git/refs") and is_hidden("a/.b") and not is_hidden("a.b/c.d")
expect is_within("/a", "/a") and is_within("/a/b", "/a") and not is_within("/ab", "/a")
expect join("", "a") == "a" and join("/a", "b") == "/a/b"
expect below("/a/b/c", "/a") == "b/c" and below("/ab/c", "/a") is none and below("/a", "") == "a"
