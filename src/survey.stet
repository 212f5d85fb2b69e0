// What each folder contains, arranged so that folders can be compared without their names.
part proofs/survey

import ./live
import ./tree_path

// A position in `Survey.folders`. Each folder is followed directly by its descendants.
pub type FolderId = Int

// A position in `Survey.contents`. The content with the fewest copies is first.
pub type ContentId = Int

// Files are numbered in the order of their paths, so a folder's are `first_file..end_file`.
pub data Folder {
  path: ProofOnly<Text>,
  parent: FolderId?,
  children: List<FolderId> = [],
  depth: Int,
  path_size: Int,  // Its path is this much of its first file's.
  first_file: Int,
  end_file: Int,
  contents: List<ContentId> = [],  // The different contents anywhere below it, rarest first.
  bytes: Int = 0,                  // The size of those contents, counting each once.
}

pub data Content {
  sha256: ProofOnly<Text>,
  bytes: Size,
  copies: List<Int> = [],  // The numbers of the files that have it, in order.
}

pub type Survey {
  pub readonly folders: List<Folder>,
  pub readonly contents: List<Content>,
  pub readonly file_paths: List<Text>,
  pub readonly file_hashes: ProofOnly<List<Text>>,
}
  claim @file_hashes.size == @file_paths.size and are_contents_of(@contents, @file_hashes)
  claim every folder in @folders { folder.has_just_its_contents(@contents, @contents.size) }
  claim are_no_larger_inside(@folders)
  claim are_nested(@folders)
  claim every folder in @folders { folder.has_just_its_files(@file_paths) }
  claim every outer in @folders {
    every inner in @folders { outer.encloses(inner) == inner.is_within(outer) }
  }

// The folders of the files that have been read so far.
type Tree {
  folders: List<Folder> = [],
  file_paths: List<Text> = [],
  file_folders: List<FolderId?> = [],
  open: List<FolderId> = [],  // The folders around the latest file, outermost first.
}

// Surveys the files whose paths start with `prefix`.
pub fn Survey.new(files: live.Files, prefix: Str) -> Survey {
  claim result.is_of(files, prefix)

  var tree = Tree {}, by_hash = Map<Text, Content>()
  spec var hashes = List<Text>()
  for row in files.all().with_prefix(prefix) {
    invariant every path: Text {
      if _rest.rows_left().has(path) {
        every done in tree.file_paths { done < path }
      }
    }

    invariant every path: Text {
      if files.row(path) is not none and path.starts_with(prefix) {
        tree.file_paths.has(path) or _rest.rows_left().has(path)
      }
    }

    invariant hashes.size == tree.file_paths.size and every at, path in tree.file_paths {
      path.starts_with(prefix) and files.row(path)?.sha256 == hashes[at]
    }

    invariant every hash in hashes { by_hash.has(hash) }
    invariant every hash, content in by_hash {
      content.sha256 == hash
        and content.has_just_its_copies(hashes)
        and content.has_size_in(files, tree.file_paths)
    }

    file = row.value()
    edit content = by_hash.get_or_insert(file.sha256, Content {
      sha256: proof_only(file.sha256),
      bytes: file.blob.size,
    })

    content.copies.push(tree.file_paths.size)
    tree.add_file(row.key())
    spec hashes = hashes + [file.sha256]
  }

  var contents = by_hash.values()
  prove are_contents_of(contents, hashes)
  contents.sort_by_int(content => content.copies.size)
  prove are_contents_of(contents, hashes)
  prove every content in contents { content.has_size_in(files, tree.file_paths) }
  add_contents(edit tree.folders, contents, tree.file_folders)

  proof encloses_follows_paths(tree.folders, tree.file_paths)
  Survey {
    folders: take tree.folders,
    contents,
    file_paths: take tree.file_paths,
    file_hashes: proof_only(hashes),
  }
}

fn Tree.add_file(edit self, path: Str) {
  proved require @is_sound() and @is_open_to_end()
  proved require every done in @file_paths { done < path }
  claim @is_sound() and @is_open_to_end()
  claim @file_paths == old @file_paths + [path]
  claim if are_empty(old @folders) { are_empty(@folders) }

  @close_folders(path)
  proof new_folders_are_new(old self, @open, path)
  @add_to_open_folders(path)

  start = @open.last().map(id => @folders[id].path_size + 1) else 0
  for at in start..path.size {
    invariant @is_sound() and @is_open_to(at)

    if path[at] == '/' { @open_folder(at) }
  }
}

fn Tree.add_to_open_folders(edit self, path: Str) {
  proved require @is_sound_but_for_open() and @are_open_around(path)
  proved require every done in @file_paths { done < path }
  claim @is_sound() and @file_paths == old @file_paths + [path] and @open == old @open
  claim if are_empty(old @folders) { are_empty(@folders) }
  claim every id in @open { @folders[id].path_size == (old @folders)[id].path_size }

  file = @file_paths.size
  for at, id in @open {
    invariant every other, folder in @folders {
      identical(folder, Folder { ..(old @folders)[other], end_file: folder.end_file })
        and folder.end_file
          == if @open[..at].has(other) { file + 1 } else { (old @folders)[other].end_file }
    }

    @folders[id].end_file = file + 1
  }

  @file_paths.push(path)
  @file_folders.push(@open.last())
}

// Leaves open just the folders that `path` is in.
fn Tree.close_folders(edit self, path: Str) {
  proved require @is_sound()
  proved require every done in @file_paths { done < path }
  claim identical(self, Tree { ..old self, open: @open })
  claim @open.is_prefix_of(old @open) and @is_sound_but_for_open() and @are_open_around(path)

  while @open.last() is some(id)
      and not tree_path.is_inside(path, @folders[id].path_in(@file_paths)) {
    invariant @open.is_prefix_of(old @open)
    invariant every at in @open.size..(old @open).size {
      not path.starts_with("{@folders[(old @open)[at]].path}/")
    }

    _ = @open.pop()
  }

  prove every folder in @folders {
    if folder.end_file < @file_paths.size { not path.starts_with("{folder.path}/") }
  } by {
    shares_prefix(
      @file_paths[folder.first_file],
      @file_paths[folder.end_file],
      path,
      "{folder.path}/",
    )
  }
}

// Adds the folder whose path is this much of the latest file's.
fn Tree.open_folder(edit self, path_size: Int) {
  proved require @is_sound() and @is_open_to(path_size)
  proved require @file_paths.last() is some(path) and path.bytes.get(path_size) == '/'
  proved require every at in 0..@file_paths.size - 1 {
    not @file_paths[at].bytes.starts_with(@file_paths[@file_paths.size - 1].bytes[..path_size + 1])
  }

  claim if are_empty(old @folders) { are_empty(@folders) }
  claim @is_sound() and @is_open_to(path_size + 1) and @file_paths == old @file_paths

  (id, parent, file) = (@folders.size, @open.last(), @file_paths.size - 1)
  if parent is some(above) { @folders[above].children.push(id) }
  @folders.push(Folder {
    path: proof_only(@file_paths[file][..path_size]),
    parent,
    depth: @open.size,
    path_size,
    first_file: file,
    end_file: file + 1,
  })

  @open.push(id)
  @file_folders[file] = id
}

fn add_contents(edit folders: List<Folder>, contents: [Content], file_folders: [FolderId?]) {
  proved require are_nested(folders) and are_empty(folders) and are_innermost(file_folders, folders)
  claim have_same_files(folders, old folders)
  claim every folder in folders { folder.has_just_its_contents(contents, contents.size) }
  claim are_no_larger_inside(folders)

  for id in 0..contents.size {
    invariant every folder in folders { folder.has_just_its_contents(contents, id) }

    add_content(edit folders, file_folders, id, contents[id])
  }
}

// Adds a content to each folder above its copies.
fn add_content(
  edit folders: List<Folder>,
  file_folders: [FolderId?],
  content_id: ContentId,
  content: Content,
) {
  proved require are_nested(folders) and are_innermost(file_folders, folders)
  proved require every folder in folders { not folder.contents.has(content_id) }
  claim have_same_files(folders, old folders)
  claim every id, folder in folders {
    folder.has_gained((old folders)[id], content_id, content.bytes, folder.has_any(content.copies))
  }

  for at, file in content.copies {
    invariant every id, folder in folders {
      folder.has_gained(
        (old folders)[id],
        content_id,
        content.bytes,
        folder.has_any(content.copies[..at]),
      )
    }

    var next = file_folders[file]
    while next is some(id) and folders[id].contents.last() != content_id {
      invariant if next is some(outer) {
        0 <= outer < folders.size and folders[outer].has_file(file)
      }

      invariant every inner, each in folders {
        each.has_gained(
          (old folders)[inner],
          content_id,
          content.bytes,
          each.has_any(content.copies[..at]) or (each.has_file(file) and inner > (next else -1)),
        )
      }

      edit folder = folders[id]
      folder.contents.push(content_id)
      folder.bytes += content.bytes
      next = folder.parent
    }
  }
}

fn Folder.path_in(self, file_paths: [Text]) -> Str {
  from file_paths
  claim if @has_just_its_files(file_paths) { result == @path }

  file_paths[@first_file][..@path_size]
}

pub fn Survey.path(self, id: FolderId) -> Str {
  claim result == @folders[id].path

  @folders[id].path_in(@file_paths)
}

// Sorts the largest folder first, and a folder before all that are inside it.
pub type Rank = (Int, Int, Int, FolderId)

pub fn Survey.rank(self, id: FolderId) -> Rank {
  folder = @folders[id]
  (-folder.bytes, -folder.contents.size, folder.depth, id)
}

pub fn Survey.largest_first(self) -> List<FolderId> {
  claim @is_outermost_first(result)

  ranks = List.filled_by(@folders.size, id => @rank(id)).sorted()

  // A rank ends with its folder's id, so no two tie.
  prove every later, rank in ranks {
    every earlier in 0..later { ranks[earlier] != rank }
  }

  ranks.map(rank => rank.3)
}

// Whether `inner` is this folder or one of its descendants.
pub fn Folder.encloses(self, inner: Folder) -> Bool {
  @depth <= inner.depth and @first_file <= inner.first_file and inner.end_file <= @end_file
}

// Whether all of its files are in one subfolder, so that it could only repeat that one's matches.
pub fn Folder.is_wrapper(self, folders: [Folder]) -> Bool {
  [only] = @children else return false
  folders[only].first_file == @first_file and folders[only].end_file == @end_file
}

pub fn Survey.are_apart(self, a: FolderId, b: FolderId) -> Bool {
  not @folders[a].encloses(@folders[b]) and not @folders[b].encloses(@folders[a])
}

// How many files below `folder` have this content.
pub fn Content.copies_in(self, folder: Folder) -> Int {
  @copies.partition_point(file => file < folder.end_file)
    - @copies.partition_point(file => file < folder.first_file)
}

// The files below `folder` that have this content, in order.
pub fn Content.copies_below(self, folder: Folder) -> [Int] {
  from self
  claim if @copies.is_sorted() {
    every file in result { folder.has_file(file) }
  }

  start = @copies.partition_point(file => file < folder.first_file)
  @copies[start..start + @copies_in(folder)]
}

// The terms of the claims about a survey.

// What `encloses` stands for, in terms of paths.
pub spec fn Folder.is_within(self, outer: Folder) -> Bool {
  "{@path}/".starts_with("{outer.path}/")
}

// Whether each of the folder's contents has a copy that's in `other`, and not in the folder.
pub spec fn Survey.has_spare_copies(self, other: Folder, folder: Folder) -> Bool {
  every id in folder.contents {
    @contents.get(id) is some(content)
      and any file in content.copies { other.has_file(file) and not folder.has_file(file) }
  }
}

// Whether it has every folder once, and each before all that are inside it.
pub spec fn Survey.is_outermost_first(self, order: [FolderId]) -> Bool {
  (every id in order { 0 <= id < @folders.size })
    and (every id in 0..@folders.size { order.has(id) })
    and every at, id in order {
      every earlier in 0..at { not @folders[order[earlier]].is_within(@folders[id]) }
    }
}

pub spec fn Folder.has_file(self, file: Int) -> Bool { @first_file <= file < @end_file }

// Whether it has a file, and its range of files is just those whose paths are inside it.
spec fn Folder.has_just_its_files(self, file_paths: [Text]) -> Bool {
  0 <= @first_file < @end_file <= file_paths.size
    and @path_size == @path.size
    and every file, inner in file_paths { @has_file(file) == inner.starts_with("{@path}/") }
}

// Whether each folder is either inside an earlier one, or after all of its files.
spec fn are_nested(folders: [Folder]) -> Bool {
  (every id, folder in folders {
    if folder.parent is some(parent) {
      0 <= parent < id
        and folders[parent].first_file
          <= folder.first_file
          < folder.end_file
          <= folders[parent].end_file
    }
  })
    and every inner_id, inner in folders {
      every id in 0..inner_id {
        folders[id].end_file <= inner.first_file
          or (folders[id].first_file <= inner.first_file
            and inner.end_file <= folders[id].end_file
            and folders[id].depth < inner.depth
            and folders[id].path_size < inner.path_size
            and inner.parent is some(parent)
            and id <= parent)
      }
    }
}

// Whether its files are just the live ones whose paths start with `prefix`.
pub spec fn Survey.is_of(self, files: live.Files, prefix: Str) -> Bool {
  (every at, path in @file_paths {
    path.starts_with(prefix) and files.row(path)?.sha256 == @file_hashes[at]
  })
    and (every path: Text {
      if files.row(path) is not none and path.starts_with(prefix) { @file_paths.has(path) }
    })
    and every content in @contents { content.has_size_in(files, @file_paths) }
}

spec fn Content.has_size_in(self, files: live.Files, file_paths: [Text]) -> Bool {
  @copies.first() is some(file)
    and file_paths.get(file) is some(path)
    and files.row(path)?.blob.size == @bytes
}

// Whether each hash is that of just one of the contents.
spec fn are_contents_of(contents: [Content], hashes: [Text]) -> Bool {
  (every content in contents { content.has_just_its_copies(hashes) })
    and (every hash in hashes {
      any content in contents { content.sha256 == hash }
    })
    and every id, content in contents {
      every other in 0..id { contents[other].sha256 != content.sha256 }
    }
}

spec fn Content.has_just_its_copies(self, hashes: [Text]) -> Bool {
  are_rising_below(@copies, hashes.size)
    and every file, hash in hashes { @copies.has(file) == (hash == @sha256) }
}

// Whether it lists and adds up those of the first `count` contents that have a copy in it.
spec fn Folder.has_just_its_contents(self, contents: [Content], count: Int) -> Bool {
  count <= contents.size
    and are_rising_below(@contents, count)
    and (every id in 0..count { @contents.has(id) == @has_any(contents[id].copies) })
    and @bytes == total_bytes(@contents, contents)
}

pub spec fn total_bytes(ids: [ContentId], contents: [Content]) -> Int {
  ids.sum(id => contents.get(id)?.bytes else 0)
}

pub spec fn Folder.has_any(self, files: [Int]) -> Bool {
  any file in files { @has_file(file) }
}

spec fn are_rising_below(numbers: [Int], end: Int) -> Bool {
  every at, number in numbers {
    0 <= number < end and every earlier in 0..at { numbers[earlier] < number }
  }
}

spec fn are_no_larger_inside(folders: [Folder]) -> Bool {
  every outer in folders {
    every inner in folders {
      if outer.encloses(inner) {
        inner.bytes <= outer.bytes and inner.contents.size <= outer.contents.size
      }
    }
  }
}
