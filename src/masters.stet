// The master folders, as the code that retires and compares folders sees them.
import ./marks { Marks }
import ./tree_path

// `State.rules` keeps the marks from overlapping.
type SeparatePaths = List<Text>
  where every at, path in it {
    every earlier in it[..at] { not tree_path.overlap(earlier, path) }
  }

pub type Masters { pub readonly paths: SeparatePaths }

pub fn Masters.new(marked: Marks) -> Masters { Masters { paths: marks.paths(marked) } }

// The master that this folder is, or is inside.
pub fn Masters.holding(self, folder: Str) -> Text? {
  @paths.first_where(master => tree_path.is_within(folder, master))
}

// Whether this folder is a master, or is around one.
pub fn Masters.any_within(self, folder: Str) -> Bool {
  @paths.any(master => tree_path.is_within(master, folder))
}
