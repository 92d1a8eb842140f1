# Notes

## Open questions
- **May a finished recording be removed?** The spec only speaks of removing abandoned uploads, and a token that's typed on a borrowed computer can leak. So today it can't be.
- **When is an upload abandoned?** The spec gives no age, and part of a recording may be its only copy. So today a caller decides, and nothing is removed by itself.
- **Who may call?** The server's questions would let a stranger guess a recording byte by byte. So today every caller needs a token, and all who have one share one archive.
- **Do the recorders rewrite a file's header when they extend it?** Many do, to update a WAV's length. Only beginnings are matched, so today such a file is sent again from the first byte that changed.

## Rules that must always hold
1. Continuing one recording never changes another, even one with the same header and silence.
2. An upload never resumes beyond the bytes that were verified as matching.
3. Removing an abandoned upload frees the bytes that no other upload uses, and only those.
4. I never send a beginning that the server already holds, and it finds that out in at most six questions.
5. A recording that the server calls done comes back exactly as I sent it, even after a power cut.
