// Groups a survey's folders into nests, so that a search can rule out many levels at once. A nest
// is a run of folders, each directly around the last, whose contents are much the same.
import ./survey { ContentId, Folder, FolderId, Survey }

// A nest's outermost folder has at most this many times the contents of its innermost. Any number
// gives the same report, but a looser nest is harder to rule out.
const max_growth = 2

// A position in `Nests.all`.
pub type NestId = Int

// How many contents a folder has. Each of them sets a bit, which others may share.
pub data Sketch { contents: Int, bits: u64 }

pub fn Sketch.new(folder: Folder) -> Sketch {
  var bits: u64 = 0
  for id in folder.contents { bits |= u64(1) << id.floor_mod(64) }
  Sketch { contents: folder.contents.size, bits }
}

// At least this many of its contents aren't in `other`. That's much quicker than counting them.
pub fn Sketch.fewest_missing_from(self, other: Sketch) -> Int { (@bits & ~other.bits).count_ones() }

// A folder of a nest, how many contents it has, and those that the level inside it lacks.
pub data Level { folder: FolderId, contents: Int, added: List<ContentId> }

pub fn Level.inner_contents(self) -> Int { @contents - @added.size }

// The levels go outward. A wrapper isn't one, since it could only repeat its subfolder's matches.
pub data Nest {
  innermost: FolderId,
  outermost: FolderId,
  inner_sketch: Sketch,
  outer_sketch: Sketch,
  levels: List<Level>,
}

// A nest that has some content, and how many come before that one in the level that adds it.
pub data Holder { nest: NestId, rarer_contents: Int }

pub type Nests {
  pub readonly all: List<Nest>,
  pub readonly by_folder: List<NestId>,
  pub readonly holders: List<List<Holder>>,  // For each content, in the order of `rarer_contents`.
}

// Either all of a nest's folders are `counted`, or none is.
pub fn Nests.new(survey: Survey, counted: [Bool]) -> Nests {
  var nests = Nests {
    all: [],
    by_folder: List.filled(survey.folders.size, 0),
    holders: List.filled(survey.contents.size, List<Holder>()),
  }

  for id, folder in reverse survey.folders {
    if folder.is_wrapper(survey.folders) {
      nests.by_folder[id] = nests.by_folder[folder.children[0]]
    } else {
      nests.by_folder[id] =
        nests.nest_to_join(survey, counted, id) else nests.start_nest(survey, id)
      nests.add_level(survey, id)
    }
  }

  for edit holders in nests.holders { holders.sort_by_int(holder => holder.rarer_contents) }
  nests
}

fn Nests.nest_to_join(self, survey: Survey, counted: [Bool], id: FolderId) -> NestId? {
  folder = survey.folders[id]
  largest = try folder.children.max_by(child => survey.folders[child].contents.size)
  innermost = survey.folders[@all[@by_folder[largest]].innermost]
  if counted[id] != counted[largest]
      or folder.contents.size > max_growth * innermost.contents.size {
    return none
  }

  @by_folder[largest]
}

fn Nests.start_nest(edit self, survey: Survey, id: FolderId) -> NestId {
  sketch = Sketch(survey.folders[id])
  @all.push(Nest {
    innermost: id,
    outermost: id,
    inner_sketch: sketch,
    outer_sketch: sketch,
    levels: [],
  })

  @all.size - 1
}

fn Nests.add_level(edit self, survey: Survey, id: FolderId) {
  nest_id = @by_folder[id]
  edit nest = @all[nest_id]
  (folder, inner) = (survey.folders[id], survey.folders[nest.outermost])
  var added = List<ContentId>()
  for at, content in folder.contents {
    if not nest.levels.is_empty() and inner.contents.get(at - added.size) == content { continue }
    added.push(content)
    @holders[content].push(Holder { nest: nest_id, rarer_contents: at })
  }

  nest.levels.push(Level { folder: id, contents: folder.contents.size, added })
  nest.outermost = id
  nest.outer_sketch = Sketch(folder)
}
