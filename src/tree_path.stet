// Paths in the stored tree, such as "loans/2019/ledger.xls". They're compared byte for byte, and
// never name anything on the server's own disk.

const max_bytes = 1024
const max_names = 32

pub type TreePath = Text where is_valid(it), "must be 1 to 32 names joined by /, in 1,024 bytes"

fn is_valid(text: Str) -> Bool {
  text.size <= max_bytes
    and not text.has(0)
    and text.split('/').count() <= max_names
    and text.split('/').all(name => name != "" and name != "." and name != "..")
}

// A path that can be downloaded, since server/http lets it through as part of a URL. An upload's
// path has already passed that test, but a new name that comes by a query or a body hasn't.
pub type ReachablePath = TreePath
  where is_reachable(it), "can't have a control character, or a . or .. that's set off by \\ or ;"

const url_separators = ascii_set("/\\;")

fn is_reachable(path: Str) -> Bool {
  path.bytes.all(byte => byte >= ' ' and byte != 0x7f)
    and path.split_in(url_separators).all(part => part != "." and part != "..")
}

// Whether `path` is somewhere below `folder`.
pub fn is_inside(path: Str, folder: Str) -> Bool {
  path.size > folder.size and path.starts_with(folder) and path[folder.size] == '/'
}

// Whether `folder` is `outer`, or is inside it.
pub fn is_within(folder: Str, outer: Str) -> Bool {
  claim result == "{folder}/".starts_with("{outer}/")

  folder == outer or is_inside(folder, outer)
}

// Whether `path` is directly inside `parent`.
pub spec fn is_subfolder(path: Text, parent: Text) -> Bool {
  path.starts_with("{parent}/") and every at in parent.size + 1..path.size { path[at] != '/' }
}

pub fn overlap(a: Str, b: Str) -> Bool {
  claim result == ("{a}/".starts_with("{b}/") or "{b}/".starts_with("{a}/"))

  a == b or is_inside(a, b) or is_inside(b, a)
}

// Where `path` would be if its folder `from` were called `to`, or none if that's too long or deep.
pub fn moved(path: Str, from: Str, to: Str) -> TreePath? {
  claim if result is some(new) { is_moved(path, from, to, new) }

  rest = path.strip_prefix(from) else panic("the path is inside the folder")
  TreePath.of("{to}{rest}")
}

pub spec fn is_moved(path: Str, from: Str, to: Str, new: Str) -> Bool {
  path.strip_prefix(from) is some(rest) and new.bytes == to.bytes + rest
}

// What the paths inside `folder` start with. None stands for the whole store.
pub fn prefix(folder: TreePath?) -> Text { folder.map(path => "{path}/") else "" }

// The deepest folder that both paths are inside, or "" if there's none.
pub fn common_folder(a: Str, b: Str) -> Text {
  claim every folder: Text {
    if a.starts_with("{folder}/") and b.starts_with("{folder}/") {
      a.starts_with("{result}/")
        and b.starts_with("{result}/")
        and "{result}/".starts_with("{folder}/")
    }
  }

  var size = 0
  for at, byte in a.bytes {
    invariant every slash in 0..at {
      if a[slash] == '/' { slash <= size < at and a[size] == '/' }
    }

    if b.get(at) != byte { break }
    if byte == '/' { size = at }
  }

  a[..size]
}

pub fn last_name(path: Str) -> Str {
  claim every byte in result.bytes { byte != '/' }

  path.cut_last('/').1 else path
}

expect common_folder("a/é/1", "a/è/1") == "a" and common_folder("a/b/1", "a/b/1") == "a/b"
expect last_name("a/b/c") == "c" and last_name("a") == "a"
expect ["a", "copy of backup/Mikopo – 2019/.hidden", "a\\b/..."].all(text => is_valid(text))
expect not ["", "/a", "a/", "a//b", "a/../b", "./a", "a\0"].any(text => is_valid(text))
expect is_valid("a".repeat(1024)) and not is_valid("a".repeat(1025))
expect is_valid("a/".repeat(31) + "a") and not is_valid("a/".repeat(32) + "a")

expect is_inside("old/a/b", "old")
  and not is_inside("older/a", "old")
  and not is_inside("old", "old")
