// What each folder contains, arranged so that folders can be compared without their names.
import ./live
import ./tree_path

// A position in `Survey.folders`. Each folder is followed directly by its descendants.
pub type FolderId = Int

// A position in `Survey.contents`. The content with the fewest copies is first.
pub type ContentId = Int

// Files are numbered in the order of their paths, so a folder's are `first_file..end_file`.
pub data Folder {
  parent: FolderId?,
  children: List<FolderId> = [],
  depth: Int,
  path_size: Int,  // Its path is this much of its first file's.
  first_file: Int,
  end_file: Int,
  contents: List<ContentId> = [],  // The different contents anywhere below it, rarest first.
  bytes: Int = 0,                  // The size of those contents, counting each once.
}

// A folder that has some content, and how many of its contents come before that one.
pub data Holder { folder: FolderId, rarer_contents: Int }

pub data Content {
  bytes: Int,
  copies: List<Int> = [],      // The numbers of the files that have it, in order.
  holders: List<Holder> = [],  // Every folder above those files, by `rarer_contents`.
}

pub type Survey {
  pub readonly folders: List<Folder> = [],
  pub readonly contents: List<Content> = [],
  file_paths: List<Text> = [],
  file_folders: List<FolderId?> = [],
}

// Surveys the files whose paths start with `prefix`.
pub fn Survey.new(files: live.Files, prefix: Str) -> Survey {
  var survey = Survey {}, by_hash = Map<Text, Content>(), open = List<FolderId>()
  for row in files.all().with_prefix(prefix) {
    file = row.value()
    edit content = by_hash.get_or_insert(file.sha256, Content { bytes: file.blob.size })
    content.copies.push(survey.file_paths.size)
    survey.add_file(row.key(), edit open)
  }

  var contents = by_hash.values()
  contents.sort_by_int(content => content.copies.size)
  for content in take contents { survey.add_content(content) }
  survey
}

// `open` has the folders around the latest file, outermost first.
fn Survey.add_file(edit self, path: Str, edit open: List<FolderId>) {
  while open.last() is some(id) and not tree_path.is_inside(path, @path(id)) { _ = open.pop() }

  file = @file_paths.size
  start = open.last().map(id => @folders[id].path_size + 1) else 0
  for at in start..path.size {
    if path[at] != '/' { continue }
    (id, parent) = (@folders.size, open.last())
    if parent is some(above) { @folders[above].children.push(id) }
    @folders.push(Folder {
      parent,
      depth: open.size,
      path_size: at,
      first_file: file,
      end_file: file,
    })

    open.push(id)
  }

  for id in open { @folders[id].end_file = file + 1 }
  @file_paths.push(path)
  @file_folders.push(open.last())
}

fn Survey.add_content(edit self, take content: Content) {
  content_id = @contents.size
  var holders = List<Holder>()
  for file in content.copies {
    var next = @file_folders[file]
    while next is some(id) and @folders[id].contents.last() != content_id {
      edit folder = @folders[id]
      holders.push(Holder { folder: id, rarer_contents: folder.contents.size })
      folder.contents.push(content_id)
      folder.bytes += content.bytes
      next = folder.parent
    }
  }

  holders.sort_by_int(holder => holder.rarer_contents)
  @contents.push(Content { ..content, holders })
}

pub fn Survey.path(self, id: FolderId) -> Str {
  folder = @folders[id]
  @file_paths[folder.first_file][..folder.path_size]
}

// Sorts the largest folder first, and a folder before all that are inside it.
pub fn Survey.rank(self, id: FolderId) -> (Int, Int, Int, FolderId) {
  folder = @folders[id]
  (-folder.bytes, -folder.contents.size, folder.depth, id)
}

pub fn Survey.largest_first(self) -> List<FolderId> {
  List.filled_by(@folders.size, id => @rank(id)).sorted().map(rank => rank.3)
}

// Whether `inner` is this folder or one of its descendants.
pub fn Folder.encloses(self, inner: Folder) -> Bool {
  @depth <= inner.depth and @first_file <= inner.first_file and inner.end_file <= @end_file
}

pub fn Survey.are_apart(self, a: FolderId, b: FolderId) -> Bool {
  not @folders[a].encloses(@folders[b]) and not @folders[b].encloses(@folders[a])
}

// How many files below `folder` have this content.
pub fn Content.copies_in(self, folder: Folder) -> Int {
  @copies.partition_point(file => file < folder.end_file)
    - @copies.partition_point(file => file < folder.first_file)
}
