# Notes

## Open questions
- **Should an RF64's `ds64` chunk count as its `data` size?** Such a header usually has 4,294,967,295 in the `data` chunk, and the true size in `ds64`. The ticket names only the first, and keeps any other try. So today an extended RF64's try stays if a chunk or a pad byte followed its sound.

## Rules that must always hold
1. Continuing one recording never changes another, even one with the same header and silence.
2. An upload never resumes beyond its header and the bytes of its body that were verified.
3. Removing an abandoned upload frees the bytes that no other upload uses, and only those.
4. I never send a beginning of a body that the server already holds. It finds that out in at most six questions, and at most six more for each time that a removal cuts my match short.
5. A recording that the server calls done comes back exactly as I sent it, even after a power cut.
6. If I answer truly and in time, nobody else's removing or uploading gets me refused before `SEND` by a server that has room and a working disk.
7. What a waiting caller costs doesn't grow with what others upload or remove meanwhile.
8. When the client says "finished", the server has the file as it was opened, and has read back every byte that it counted as already held.
9. The clock causes a rewrite of the archive at most once in 30 days. Today it causes none.
10. Every recording comes back with its own header and its own body, exactly, whatever shares its sound and whatever is removed.
11. Changing only a header never makes me send, or the server store, the body again.
12. However large a match is, other callers are served while it's being checked, and it's never all in memory.
13. Clearing a try frees its header, and no byte of any body.
14. A finished upload is never cleared, however short it is.
15. Finishing one recording never clears a try at another, even one with the same silence and the same closing chunk. A try that can't be told from another recording stays.
16. Nobody else's removing gets me refused by a server that had room for my upload.

## Other rules that a user would notice
- A finished recording can't be removed, and nothing expires by itself.
- After `SEND`, a caller gets `ERR gone` if someone removes that very upload, resumes the same file and so takes its place, or finishes a longer version of it.
- Anyone who announces my file's checksum, which `LIST` shows, can replace my unfinished try and end its connection. My bytes stay, under the new id.
- An upload gets a new id each time that it's resumed. When it begins, and again when it finishes, it replaces every unfinished try at the same file, if it has the same header and all of that try's body. A connection that's still sending one of those gets `ERR gone`. A try with a spoiled byte stays listed, and so does one that was divided differently.
- An extended file is a new upload. When it finishes, or is sent again divided as before, it clears the unfinished tries from when it was shorter, before `DONE`.
- If a finished WAV's `data` size is more than its body, all of that body counts as its sound.
- If the server stops or its disk fails while it's clearing, the upload is finished but gets no `DONE`. Sending it again clears the rest.
- Sending a finished file again, with whatever header length, gives the first copy's id, and keeps its label. So the id in `DONE` can differ from the one in `SEND`.
- Copies that are sent at the same time, divided differently, may both be kept. The first copy is then the one that finished first.
- Sending a file that's finished with another header length changes nothing, so any unfinished try at it stays listed, and so do its shorter tries. The caller is asked for its whole body's checksum, and gets `ERR mismatch` if that or its header isn't the finished copy's.
- Bytes are saved every 256 KiB, after two seconds of silence, and when a connection ends. A crash loses only those since the last save, and so does a new try at the same file.
- If an upload's bytes turn out not to have the announced checksum, its last 256 KiB or less aren't saved, and it stays unfinished.
- Damage spoils a whole piece of up to 256 KiB, so a match that ends in that piece gets `ERR damaged` too. So does an upload that comes upon damage while it checks its earlier tries, though it's then finished.
- In rule 4, "already holds" means from the first question until `SEND`, whatever else is removed meanwhile. Bytes that another caller adds during the questions may be asked for again, and are stored once.
- When a caller's match has been cut short, the server finishes that round of questions, waits for the removals that are running, and starts again from the first question. So one `REMOVE` is one cut, however long it takes.
- An unfinished upload can be removed while it's being sent, which ends that connection, or fetched, which may cut the download off.
- A long removal goes backward in steps. If it's interrupted, a shorter unfinished upload remains, with all of its header, and if another caller resumes, clears or removes that upload meanwhile, it ends with `ERR missing`.
- The server counts as giving room back while a removal runs, and from when a caller finds no room after one until five seconds after the rewrite, whether or not that works. So it does during the rewrite that begins half a minute after a start, unless the archive was empty. The five minutes of waiting start again whenever some of a caller's bytes are saved. `REMOVE` and clearing wait for room too.
- A connection that's silent for a minute is closed, and so is one that takes two minutes over an answer.
- The client gives up on a server that's silent for ten minutes. Where the server may be hashing, which includes before `DONE`, it first allows a second for each 10 MB of the body, or of the largest file in a `get`.
- A label can't have control characters, and its runs of spaces become one.
- `client get` never replaces a file, and leaves nothing behind if it fails or gets Ctrl-C. Only a kill or a power cut can leave its hidden `.FILE.….saving~`, which the next `get` to that name removes.
