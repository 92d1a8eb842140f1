// Why the server refused a request. It sends ERR and the case's name.
pub table Refusal | meaning: Str {
  bad             | "the server didn't understand the request"
  denied          | "the token is wrong"
  busy            | "the server is busy, so try again later"
}
