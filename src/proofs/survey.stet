// What holds of a survey while it's being made.
part of survey

spec fn Tree.is_sound(self) -> Bool {
  @is_sound_but_for_open() and every id, folder in @folders {
    if folder.end_file == @file_paths.size { @open.has(id) }
  }
}

spec fn Tree.are_open_around(self, path: Text) -> Bool {
  every id, folder in @folders { @open.has(id) == path.starts_with("{folder.path}/") }
}

spec fn Tree.is_sound_but_for_open(self) -> Bool {
  are_nested(@folders)
    and (every folder in @folders { folder.has_just_its_files(@file_paths) })
    and (every later, path in @file_paths {
      every earlier in 0..later { @file_paths[earlier] < path }
    })
    and @file_folders.size == @file_paths.size
    and are_innermost(@file_folders, @folders)
    and (every depth, id in @open {
      0 <= id < @folders.size
        and @folders[id].depth == depth
        and @folders[id].end_file == @file_paths.size
    })
    and every depth, id in @open {
      every outer in @open[..depth] { outer < id }
    }
}

// Whether each file has the last of the folders that are around it.
spec fn are_innermost(file_folders: [FolderId?], folders: [Folder]) -> Bool {
  every file, innermost in file_folders {
    (if innermost is some(id) { 0 <= id < folders.size and folders[id].has_file(file) })
      and every id, folder in folders {
        if folder.has_file(file) { innermost is some(last) and id <= last }
      }
  }
}

// Whether the open folders are those that end within this much of the latest file's path.
spec fn Tree.is_open_to(self, size: Int) -> Bool {
  if @file_paths.last() is some(path) {
    (every id in @open { @folders.get(id) is some(folder) and folder.path_size < size })
      and every at in 0..min(size, path.size) {
        if path[at] == '/' {
          any id in @open { @folders.get(id)?.path_size == at }
        }
      }
  }
}

spec fn Tree.is_open_to_end(self) -> Bool { @is_open_to(@file_paths.last()?.size else 0) }

// Paths that start alike are next to each other when they're sorted.
proof fn shares_prefix(first: Text, middle: Text, last: Text, prefix: [u8]) {
  claim if first <= middle
      and middle <= last
      and first.bytes.starts_with(prefix)
      and last.bytes.starts_with(prefix) {
    middle.bytes.starts_with(prefix)
  }
}

// A folder around `path` that's longer than all those that stay open has no earlier file.
proof fn new_folders_are_new(tree: Tree, open: [FolderId], path: Text) {
  require tree.is_sound() and tree.is_open_to_end()
  require every done in tree.file_paths { done < path }
  require every id, folder in tree.folders { open.has(id) == path.starts_with("{folder.path}/") }
  claim every at, byte in path.bytes {
    if byte == '/' {
      (any id in open { tree.folders.get(id)?.path_size == at })
        or every done in tree.file_paths { not done.bytes.starts_with(path.bytes[..at + 1]) }
    }
  }

  if tree.file_paths.last() is some(latest) {
    prove every at, byte in path.bytes {
      every done in tree.file_paths {
        if done.bytes.starts_with(path.bytes[..at + 1]) {
          latest.bytes.starts_with(path.bytes[..at + 1])
        }
      }
    } by {
      shares_prefix(done, latest, path, path.bytes[..at + 1])
    }
  }
}

proof fn encloses_follows_paths(folders: [Folder], file_paths: [Text]) {
  require are_nested(folders) and every folder in folders { folder.has_just_its_files(file_paths) }
  claim every outer in folders {
    every inner in folders { outer.encloses(inner) == inner.is_within(outer) }
  }

  prove every outer in folders {
    every inner in folders { outer.encloses(inner) == inner.is_within(outer) }
  } by {
    prove file_paths[inner.first_file].starts_with("{inner.path}/")
  }
}

spec fn are_empty(folders: [Folder]) -> Bool {
  every folder in folders { folder.contents.is_empty() and folder.bytes == 0 }
}

spec fn have_same_files(folders: [Folder], before: [Folder]) -> Bool {
  folders.size == before.size and every id, folder in folders {
    identical(folder, Folder { ..before[id], contents: folder.contents, bytes: folder.bytes })
  }
}

spec fn Folder.has_gained(self, before: Folder, id: ContentId, bytes: Int, has_copy: Bool) -> Bool {
  if has_copy {
    @contents == before.contents + [id] and @bytes == before.bytes + bytes
  } else {
    @contents == before.contents and @bytes == before.bytes
  }
}

pub proof fn Survey.same_contents_are_spare(self, a: FolderId, b: FolderId) {
  require 0 <= a < @folders.size and 0 <= b < @folders.size
  require @are_apart(a, b) and @folders[a].contents == @folders[b].contents
  claim @has_spare_copies(@folders[a], @folders[b]) and @has_spare_copies(@folders[b], @folders[a])
}
