// The terms that claims about the archive are written in, and what follows from them.
part of archive

pub proof fn new_archive_is_sound() {
  claim Archive {}.is_sound() and Archive {}.is_tidy() and Archive {}.has_true_checksums()
}

pub spec fn Archive.is_sound(self) -> Bool {
  @tree.is_sound() and @tree.branches_at_differences() and @has_every_body() and every id: Text {
    if @uploads.row(id) is some(upload) {
      upload.header.describes(@header_of(id))
        and (upload.header.length > 0 or @headers.row(id) is none)
        and upload.held_length() <= upload.file.length
        and (upload.header.length > 0 or not upload.is_finished() or upload.body == upload.file)
    } else {
      @headers.row(id) is none
    }
  }
}

spec fn Archive.has_every_body(self) -> Bool {
  every id: Text {
    if @uploads.row(id) is some(upload) { @tree.has_node(upload.body) }
  }
}

// Every finished upload has the announced checksum. For one with no header, that's part of being
// sound. For the others, it rests on the hash that each connection keeps.
pub spec fn Archive.has_true_checksums(self) -> Bool {
  every id: Text {
    if @uploads.row(id) is some(upload) and upload.is_finished() {
      upload.file.describes(@bytes_of(id))
    }
  }
}

// Every branch of the tree ends in an upload.
spec fn Archive.is_tidy(self) -> Bool {
  every node: Beginning {
    if @tree.has_leaf(node) { @ends_at(node) }
  }
}

spec fn Archive.is_tidy_but_for(self, spared: Beginning) -> Bool {
  every node: Beginning {
    if @tree.has_leaf(node) and node != spared { @ends_at(node) }
  }
}

// Some upload's body goes through this node.
spec fn Archive.needs(self, node: Beginning) -> Bool {
  any id: Text {
    @uploads.row(id) is not none and @tree.content(node).is_prefix_of(@body_of(id))
  }
}

// **Rule 3.** Whatever bytes are on disk belong to some upload, so a removal leaves none behind.
pub proof fn all_bytes_are_needed(archive: Archive, node: Beginning) {
  require archive.is_sound(), archive.is_tidy(), archive.tree.has_bytes_for(node)
  claim archive.needs(node)
  decreases beginning.max_length - node.length

  prove every child: Beginning {
    if archive.tree.parent_of(child) == node { archive.needs(node) }
  } by {
    all_bytes_are_needed(archive, child)
  }
}

// Some upload's body ends at this node.
spec fn Archive.ends_at(self, node: Beginning) -> Bool {
  any id: Text { @uploads.row(id) is some(upload) and upload.body == node }
}

// The bytes that are stored for an upload.
pub spec fn Archive.bytes_of(self, id: Str) -> [u8] { @header_of(id) + @body_of(id) }

pub spec fn Archive.header_of(self, id: Str) -> [u8] { @headers.row(id) else [] }

pub spec fn Archive.body_of(self, id: Str) -> [u8] {
  upload = @uploads.row(id) else return []
  @tree.content(upload.body)
}

// How many bytes of headers and bodies are in the tables on disk.
spec fn Archive.bytes_on_disk(self) -> Int { @headers.sum(size_of) + @tree.bytes_on_disk() }

fn size_of(header: List<u8>) -> Int { header.size }

pub spec fn Archive.has_row(self, id: Str, upload: Upload) -> Bool { @uploads.row(id) == upload }

pub spec fn Archive.has_finished(self, id: Str, file: Beginning) -> Bool {
  @uploads.row(id) is some(upload) and upload.file == file and upload.is_finished()
}

// The archive has that upload, just as far along as the connection thinks.
pub spec fn Archive.records(self, progress: Progress) -> Bool {
  @uploads.row(progress.id) is some(upload)
    and upload.file == progress.file
    and upload.header == progress.header
    and upload.body == progress.body
}

// With no header, no hash is needed.
pub spec fn is_hash_of(hash: Sha256, header: [u8], body: [u8]) -> Bool {
  header.size == 0 or hash.has_input(header + body)
}

// The connection's hash has had just the bytes that are stored for its upload.
pub spec fn Archive.is_tracked_by(self, progress: Progress) -> Bool {
  claim if result and @is_sound() and @records(progress) {
    progress.held().describes(@bytes_of(progress.id))
  }

  is_hash_of(progress.hash, @header_of(progress.id), @body_of(progress.id))
}

spec fn Archive.has_same_rows(self, before: Archive, id: Str) -> Bool {
  @uploads.row(id) == before.uploads.row(id) and @headers.row(id) == before.headers.row(id)
}

spec fn Archive.is_unchanged(self, before: Archive, id: Str) -> Bool {
  @has_same_rows(before, id) and @body_of(id) == before.body_of(id)
}

// The upload `id` is gone, but it was an unfinished try at the same file as `by`, which has the
// same header and all of its body.
spec fn Archive.has_replaced(self, before: Archive, id: Str, by: Progress) -> Bool {
  @uploads.row(id) is none
    and before.uploads.row(id) is some(upload)
    and @headers.row(id) == (if upload.header.length > 0 { none } else { before.headers.row(id) })
    and upload.file == by.file
    and not upload.is_finished()
    and upload.header == by.header
    and before.body_of(id).is_prefix_of(@tree.content(by.body))
}

// The upload `id` and its header are gone. It was unfinished, announced a shorter body than the
// finished upload `by` has, and had stored a beginning of that.
spec fn Archive.has_cleared(self, before: Archive, id: Str, by: Str) -> Bool {
  @uploads.row(id) is none
    and @headers.row(id) is none
    and before.uploads.row(id) is some(upload)
    and before.bytes_of(id).size < upload.file.length
    and @uploads.row(by) is some(finished)
    and @bytes_of(by).size == finished.file.length
    and upload.file.length - before.header_of(id).size < @body_of(by).size
    and before.body_of(id).is_prefix_of(@body_of(by))
}

// This is the state that the store last handed out.
pub spec fn is_latest(archive: Frozen<Archive>) -> Bool {
  last saved_state.Database<Archive>.state returned latest and identical(latest, archive)
}
