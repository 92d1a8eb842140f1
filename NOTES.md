# Notes

## Rules that must always hold
1. Continuing or finishing one recording never changes another, or clears a try at it, even if they have the same header, silence and closing chunk. A try that can't be told from another recording stays.
2. An upload never resumes beyond its header and the bytes of its body that were verified.
3. Removing an abandoned upload frees the bytes that no other upload uses, and only those.
4. I never send a beginning of a body that the server already holds, and it never stores one again, even if the header has changed. It finds the match in at most six questions, and at most six more for each time that a removal cuts that short.
5. Every recording comes back exactly as I sent it, with its own header and its own body, whatever shares its sound and whatever else is removed. Once the server has called it done, that holds even after a power cut.
6. If I answer truly and in time, nobody else's removing or uploading gets me refused before `SEND` by a server that has room and a working disk. And if it had room for my upload, nobody's removing of another gets me refused, before or after `SEND`.
7. What a waiting caller costs doesn't grow with what others upload or remove meanwhile.
8. When the client says "finished", the server has the file as it was opened, and has read back every byte that it counted as already held.
9. The clock causes a rewrite of the archive at most once in 30 days.
10. However large a match is, other callers are served while it's being checked, and it's never all in memory.
11. Clearing frees a try's header, and no byte of any body. A finished upload is never cleared, however short it is.

## Other rules that a user would notice
Resuming:
- An upload gets a new id each time that it's resumed. When it begins, and again when it finishes, it replaces every unfinished try at the same file, if it has the same header and all of that try's body. So anyone who announces my file's checksum, which `LIST` shows, can replace my try. My bytes stay, under the new id.
- After `SEND`, a caller gets `ERR gone` if its upload has been replaced or removed.
- Bytes are saved every 256 KiB, after two seconds of silence, and when a connection ends. A crash loses only those since the last save, and so does a new try at the same file.
- If an upload's bytes turn out not to have the announced checksum, its last 256 KiB or less aren't saved, and it stays unfinished.
- In rule 4, "already holds" means from the first question until `SEND`, whatever else is removed meanwhile. Bytes that another caller adds during the questions may be asked for again, and are stored once.
- When a caller's match has been cut short, the server finishes that round of questions, waits for the removals that are running, and starts again from the first question. So one `REMOVE` is one cut, however long it takes.

Finished files:
- A finished file that's sent again keeps its first label. The id in `DONE` can differ from the one in `SEND`, if the upload turns out to be such a file.
- Copies that are sent at the same time, divided differently, may both be kept. The first copy is then the one that finished first.
- A caller who divides a finished file differently from its first copy is asked for its whole body's checksum, and gets `ERR mismatch` if that or its header isn't the copy's. It replaces no try at that file.
- If the server stops or its disk fails while it's clearing, the upload is finished but gets no `DONE`. Sending it again clears the rest.

Removing, room and damage:
- An unfinished upload can be removed while it's being fetched, which may cut the download off.
- A long removal goes backward in steps. If it's interrupted, a shorter unfinished upload remains, with all of its header, and if another caller resumes, clears or removes that upload meanwhile, it ends with `ERR missing`.
- The server counts as giving room back while a removal runs, and from when a caller finds no room after one until five seconds after the rewrite, whether or not that works. So it does during the rewrite that begins half a minute after a start, unless the archive was empty. The five minutes of waiting start again whenever some of a caller's bytes are saved. `REMOVE` and clearing wait for room too.
- Damage spoils a whole piece of up to 256 KiB, so a match that ends in that piece gets `ERR damaged` too. So does an upload that comes upon damage while it checks its earlier tries, though it's then finished.

Connections and the client:
- A connection that's silent for a minute is closed, and so is one that takes two minutes over an answer.
- A label can't have control characters, and its runs of spaces become one.
- The client gives up on a server that's silent for ten minutes. Where the server may be hashing, which includes before `DONE`, it first allows a second for each 10 MB of the body, or of the largest file in a `get`.
- `client get` never replaces a file, and leaves nothing behind if it fails or gets Ctrl-C. Only a kill or a power cut can leave its hidden `.FILE.….saving~`, which the next `get` to that name removes.
