# Reviews

## 2027-01-08, at fd171fd

One bug, which loses no data.

### Bug: an extended WAV's try stays listed if anything follows the sound

A WAV often has a chunk such as `LIST` after its sound, and needs a pad byte there if the sound's length is odd. Extending it adds sound before those bytes.

- **Input.** The ticket's case 1, but A and B both end in the same 28-byte `LIST` chunk. So A is a 44-byte header, 20,000,000 random bytes and that chunk, and B has 1,000,000 more bytes before the chunk. Send A with a header of 44, hang up after 12,000,044 bytes, and `client send` B.
- **Right answer.** Only B is listed, and `USAGE` is `OK 1 21000072`. The ticket "Clear away the tries that an extended recording leaves" clears a try that announced a shorter body and has stored a beginning of the finished one's, as this has. NOTES.md also says that an extended file clears the tries from when it was shorter.
- **What it did.** B finished with `12000000 bytes already held`, but A stayed as `unfinished 12000044 20000072`, and `USAGE` was `OK 2 21000116`. Sending B again changed nothing.
- **The same with no chunk.** Give A 20,000,001 bytes of sound and its pad byte, and B 21,000,000. `USAGE` should be `OK 1 21000044`, and was `OK 2 21000088`.

README.md's third condition for clearing does describe this, and it belongs with the open question in NOTES.md. But that question is about other recordings and edited ones. Here the recording was only extended, and the two share 12 MB of sound, not just silence.

### Gaps for the owner to decide

Each is documented or deliberate, but could hurt a user. The worst is first.

1. **The client can say "finished" of a recording that the disk has damaged.** I sent 300 MB undivided, stopped the server, flipped one bit in a `.table` file and started it. `client send` said `finished: 300000000 bytes already held, 0 sent`, both before and after `client get` had failed with "the connection was lost, so run this again". Someone could delete their only good copy on that word. With a divided WAV, the resend gets `ERR down` instead. Either way, a resend can't mend it and it can't be removed. Only the server's log says that a backup is needed, and README.md doesn't mention backups.
2. **A try also stays if only the header was repaired.** I broke off a WAV whose `data` size was 0, as after a dead battery, corrected the size and sent it. It resumed and finished, but the try still looks like lost work. The ticket leaves bodies of the same length to the old rules.
3. **Tries that stay make later uploads slow.** With 20 divided tries that had each announced 1 GB and saved nothing, sending a finished 1 GB WAV again took 13.6 s, and took 1.7 s once they were removed. Every longer upload pays that. At that rate, some 1,200 such tries would outlast the client's wait for `DONE`.
4. **A WAV that was sent undivided is stored again in full when it's extended.** After 3 MB went undivided, as earlier clients sent it, two more bytes of sound gave `0 bytes already held`.
5. **Anyone with a token can end another's upload.** I fetched a running try, announced its checksum and sent junk. Its sender got `ERR gone`, and lost no saved bytes, but the spoiled try stayed listed after the real file had finished.

### What else was tried, and was right

- 130,000 random steps against a separate model of README.md's rules, checking every offset, listing, `USAGE` and freed count, and some of the downloads. They had lengths at the edges of digits and pieces, the largest header, mixed divisions, spoiled bytes, open connections and restarts.
- Twelve callers who uploaded, broke off, removed and fetched at once, through 72 kills and shutdowns. All 1,849 recordings that got `DONE` came back exactly, and nobody was refused before `SEND`.
- The largest file, a byte under 64 GiB and all silence. It resumed from a 5 GB try, cleared that, and came back exactly after a restart. The server peaked at 412 MB, and held others up for 0.2 s at most. One byte more was refused. A 12 GB try was removed, and three callers matched 50 GiB at once.
- Sending and fetching at 2 and 8 KB/s, and restarting with full memory.
- Strangers, malformed lines, odd file names, links, empty files, a WAV inside a WAV, headers on both sides of the limit, and the server's own journal as an upload.
- A data folder behind a link. The server refused to start on one that was in use, or had a journal or a table that was cut short or missing.

A full disk and a real power cut weren't tried.
