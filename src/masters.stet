// The master folders, as the code that retires and compares folders sees them.
import ./marks { Marks }
import ./survey { Survey }
import ./tree_path

// `State.rules` keeps the marks from overlapping.
type SeparatePaths = List<Text>
  where every at, path in it {
    every earlier in it[..at] { not tree_path.overlap(earlier, path) }
  }

// A master's prefix is what the paths of its files start with.
pub type Masters { pub readonly paths: SeparatePaths, pub readonly prefixes: List<Text> }

pub fn Masters.new(marked: Marks) -> Masters {
  paths = marks.paths(marked)
  Masters { paths, prefixes: paths.map(path => "{path}/") }
}

// The master that this folder is, or is inside.
pub fn Masters.holding(self, folder: Str) -> Text? {
  @paths.first_where(master => tree_path.is_within(folder, master))
}

// Whether this folder is a master, or is around one.
pub fn Masters.any_within(self, folder: Str) -> Bool {
  @paths.any(master => tree_path.is_within(master, folder))
}

// Where a folder is, in relation to the masters.
pub table Standing | is_in_master: Bool {
  apart            | false
  around           | false
  master           | true
  inside           | true
}

// Returns the standing of each of the survey's folders, by its id.
pub fn Masters.standings(self, survey: Survey) -> List<Standing> {
  var standings = List<Standing>()
  for id, folder in survey.folders {
    // Most are settled by their parent's, without comparing any paths.
    standings.push(match folder.parent.map(parent => standings[parent]) {
      some(:apart) => :apart
      some(:master) | some(:inside) => :inside
      some(:around) | none => @standing(survey.path(id))
    })
  }

  standings
}

fn Masters.standing(self, folder: Str) -> Standing {
  if @holding(folder) is some(master) {
    return if master == folder { :master } else { :inside }
  }

  if @any_within(folder) { :around } else { :apart }
}
