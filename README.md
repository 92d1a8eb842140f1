# Uploads recognized by content

A TCP server that resumes an upload with no session and no name to go by. It's being built: SPEC.md says what it will do.
