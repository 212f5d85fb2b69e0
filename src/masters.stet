// The master folders, as the code that retires and compares folders sees them.
part proofs/masters

import ./live
import ./marks { Marks }
import ./survey { Folder, Survey }
import ./tree_path

// `State.rules` keeps the marks from overlapping.
type SeparatePaths = List<Text>
  where every at, path in it {
    every earlier in it[..at] { not tree_path.overlap(earlier, path) }
  }

// A master's prefix is what the paths of its files start with.
pub type Masters { pub readonly paths: SeparatePaths, pub readonly prefixes: List<Text> }
  claim @prefixes.size == @paths.size and every at, path in @paths { @prefixes[at] == "{path}/" }
  claim @prefixes.is_sorted()

pub fn Masters.new(marked: Marks) -> Masters {
  claim every path: Text { result.paths.has(path) == (marked.row(path) is not none) }

  paths = marks.paths(marked)
  Masters { paths, prefixes: paths.map(path => "{path}/") }
}

// The master that this folder is, or is inside.
pub fn Masters.holding(self, folder: Str) -> Text? {
  claim if result is some(master) { @paths.has(master) }
  claim every master in @paths { (result == master) == "{folder}/".starts_with("{master}/") }

  @paths.first_where(master => tree_path.is_within(folder, master))
}

// Whether this folder is a master, or is around one.
pub fn Masters.any_within(self, folder: Str) -> Bool {
  @paths.any(master => tree_path.is_within(master, folder))
}

// Whether `path` is in a master that has this content nowhere else.
pub fn Masters.need(self, files: live.Files, path: Str, sha256: Str) -> Bool {
  claim result == @have_only_at(files, path, sha256)

  @prefixes.any(prefix => {
    path.starts_with(prefix) and not live.has_other_copy(files, sha256, prefix, path)
  })
}

// Where a folder is, in relation to the masters.
pub table Standing | is_in_master: Bool {
  apart            | false
  around           | false
  master           | true
  inside           | true
}

// Returns the standing of each of the survey's folders, by its id.
pub fn Masters.standings(self, survey: Survey) -> List<Standing> {
  claim @are_standings(result, survey.folders)

  var standings = List<Standing>()
  for id, folder in survey.folders {
    invariant @are_standings(standings, survey.folders[..id])

    prove if folder.parent is some(parent) {
      folder.is_within(survey.folders[parent]) and folder.path != survey.folders[parent].path
    }

    // Most are settled by their parent's, without comparing any paths.
    standings.push(match folder.parent.map(parent => standings[parent]) {
      some(:apart) => :apart
      some(:master) | some(:inside) => :inside
      some(:around) | none => @standing(survey.path(id))
    })
  }

  standings
}

fn Masters.standing(self, folder: Str) -> Standing {
  claim result == @standing_of(folder)

  if @holding(folder) is some(master) {
    return if master == folder { :master } else { :inside }
  }

  if @any_within(folder) { :around } else { :apart }
}

// The terms of the claims about masters.

pub spec fn Masters.has_path(self, path: Text) -> Bool {
  any master in @paths { path.starts_with("{master}/") }
}

// Whether some master has `path`, but not `other`.
pub spec fn Masters.has_without(self, path: Text, other: Text) -> Bool {
  any master in @paths {
    path.starts_with("{master}/") and not other.starts_with("{master}/")
  }
}

// Whether some master has `path`, and has this content at no other path.
pub spec fn Masters.have_only_at(self, files: live.Files, path: Text, sha256: Text) -> Bool {
  any master in @paths {
    path.starts_with("{master}/") and every other: Text {
      if other.starts_with("{master}/") and files.row(other)?.sha256 == sha256 { other == path }
    }
  }
}

// Whether each master has every content that it had before.
pub spec fn Masters.lose_nothing(self, files: live.Files, before: live.Files) -> Bool {
  every master in @paths { live.keeps_contents_in(master, files, before) }
}

// Whether each content that was inside `folder` is now in some master.
pub spec fn Masters.have_all_of(self, folder: Text, files: live.Files, before: live.Files) -> Bool {
  every path: Text {
    if path.starts_with("{folder}/") and before.row(path) is some(file) {
      any twin: Text { @has_path(twin) and files.row(twin)?.sha256 == file.sha256 }
    }
  }
}

pub spec fn Masters.standing_of(self, folder: Text) -> Standing {
  if @paths.has(folder) { return :master }
  if @has_path("{folder}/") { return :inside }
  if (any master in @paths { "{master}/".starts_with("{folder}/") }) { :around } else { :apart }
}

pub spec fn Masters.are_standings(self, standings: [Standing], folders: [Folder]) -> Bool {
  standings.size == folders.size
    and every id, folder in folders { standings[id] == @standing_of(folder.path) }
}
