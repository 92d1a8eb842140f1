// The terms that claims about the archive are written in, and what follows from them.
part of archive

pub proof fn new_archive_is_sound() { claim Archive {}.is_sound() and Archive {}.is_tidy() }

pub spec fn Archive.is_sound(self) -> Bool {
  @tree.is_sound() and @tree.branches_at_differences() and every id: Text {
    if @uploads.row(id) is some(upload) { @tree.has_node(upload.held) }
  }
}

// Every branch of the tree ends in an upload.
spec fn Archive.is_tidy(self) -> Bool {
  every node: Beginning {
    if @tree.has_leaf(node) { @ends_at(node) }
  }
}

spec fn Archive.is_tidy_but_for(self, spared: Beginning) -> Bool {
  every node: Beginning {
    if @tree.has_leaf(node) and node != spared { @ends_at(node) }
  }
}

// Some upload's bytes go through this node.
spec fn Archive.needs(self, node: Beginning) -> Bool {
  any id: Text {
    @uploads.row(id) is not none and @tree.content(node).is_prefix_of(@bytes_of(id))
  }
}

// **Rule 3.** Whatever bytes are on disk belong to some upload, so a removal leaves none behind.
pub proof fn all_bytes_are_needed(archive: Archive, node: Beginning) {
  require archive.is_sound(), archive.is_tidy(), archive.tree.has_bytes_for(node)
  claim archive.needs(node)
  decreases beginning.max_length - node.length

  prove every child: Beginning {
    if archive.tree.parent_of(child) == node { archive.needs(node) }
  } by {
    all_bytes_are_needed(archive, child)
  }
}

// Some upload's bytes end at this node.
spec fn Archive.ends_at(self, node: Beginning) -> Bool {
  any id: Text { @uploads.row(id) is some(upload) and upload.held == node }
}

// The bytes that are stored for an upload.
pub spec fn Archive.bytes_of(self, id: Str) -> [u8] {
  upload = @uploads.row(id) else return []
  @tree.content(upload.held)
}

// The archive has that upload, just as far along as the connection thinks.
pub spec fn Archive.records(self, progress: Progress) -> Bool {
  claim if result and @is_sound() { progress.held.describes(@bytes_of(progress.id)) }

  @uploads.row(progress.id) is some(upload)
    and upload.file == progress.file
    and upload.held == progress.held
}

spec fn Archive.is_unchanged(self, before: Archive, id: Str) -> Bool {
  @uploads.row(id) == before.uploads.row(id) and @bytes_of(id) == before.bytes_of(id)
}

// The upload `id` is gone, but it was an unfinished try at `file`, and `bytes` has all that it had.
spec fn Archive.has_replaced(self, before: Archive, id: Str, file: Beginning, bytes: [u8]) -> Bool {
  @uploads.row(id) is none
    and before.uploads.row(id) is some(upload)
    and upload.file == file
    and upload.held != file
    and before.bytes_of(id).is_prefix_of(bytes)
}

// This is the state that the store last handed out.
pub spec fn is_latest(archive: Frozen<Archive>) -> Bool {
  last saved_state.Database<Archive>.state returned latest and identical(latest, archive)
}
