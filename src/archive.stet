// All that the server saves: the uploads, finished or not. Nothing here waits.
import server/saved_state
import server/store
import /share/beginning { Beginning }

const max_uploads = 1_000_000

pub data Upload {
  file: Beginning,    // What the caller says that the whole file is, which isn't trusted.
  held: Beginning,    // What the server has of it, by the server's own checksum.
  label: Text,        // A note for people. It plays no part in recognizing a file.
  active_at: Moment,  // When it began or last grew.
}

pub fn Upload.is_finished(self) -> Bool { @held == @file }

pub type Archive { uploads: store.Table<Text, Upload> = store.Table(max_rows: max_uploads) }

pub Archive is store.Tables

pub const database = saved_state.Database<Archive>.new()

pub Archive is saved_state.Stored {
  fn rules(_before: Archive, _after: Archive, edit _tx: saved_state.Tx) {}
}

// Returns the first uploads whose ids come after `after`. Ids are in the order that uploads began.
pub fn Archive.list(self, after: Str, limit: Size) -> List<(Text, Upload)> {
  @uploads.all().after(after).limit(limit).to_list()
}
