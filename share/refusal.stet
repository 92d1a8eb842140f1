// Why the server refused a request. It sends ERR and the case's name.
pub table Refusal | meaning: Str {
  bad             | "the server didn't understand the request"
  denied          | "the token is wrong"
  busy            | "the server is busy, so try again later"
  missing         | "there's no such upload"
  finished        | "a finished upload can't be removed"
  mismatch        | "the bytes don't have the file's checksum, so the file may have changed"
  gone            | "the upload was removed, or another caller has resumed it"
  damaged         | "the server's copy is damaged, so keep the file"
  full            | "the server has no room"
  down            | "the server couldn't use its disk just now, so try again"
}
