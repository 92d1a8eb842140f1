# Reviews

## 2027-01-08, at fd171fd

One bug, which loses no data.

### Bug: an extended WAV's try stays listed if anything follows the sound

A WAV often has a chunk such as `LIST` after its sound, and needs a pad byte there if the sound's length is odd. Extending it adds sound before those bytes.

- **Input.** The ticket's case 1, but A and B both end in the same 28-byte `LIST` chunk. So A is a 44-byte header, 20,000,000 random bytes and that chunk, and B has 1,000,000 more bytes before the chunk. Send A with a header of 44, hang up after 12,000,044 bytes, and `client send` B.
- **Right answer.** Only B is listed, and `USAGE` is `OK 1 21000072`. The ticket "Clear away the tries that an extended recording leaves" clears a try that announced a shorter body and has stored a beginning of the finished one's, as this has. NOTES.md also says that an extended file clears the tries from when it was shorter.
- **What it did.** B finished with `12000000 bytes already held`, but A stayed as `unfinished 12000044 20000072`, and `USAGE` was `OK 2 21000116`. Sending B again changed nothing.
- **The same with no chunk.** Give A 20,000,001 bytes of sound and its pad byte, and B 21,000,000. `USAGE` should be `OK 1 21000044`, and was `OK 2 21000088`.

README.md's third condition for clearing does describe this, and it belongs with the open question in NOTES.md. But that question is about other recordings and edited ones. Here the recording was only extended, and the two share 12 MB of sound, not just silence.

### Gaps for the owner to decide

Each is documented or deliberate, but could hurt a user. The worst is first.

1. **The client can say "finished" of a recording that the disk has damaged.** I sent 300 MB undivided, stopped the server, flipped one bit in a `.table` file and started it. `client send` said `finished: 300000000 bytes already held, 0 sent`, both before and after `client get` had failed with "the connection was lost, so run this again". Someone could delete their only good copy on that word. With a divided WAV, the resend gets `ERR down` instead. Either way, a resend can't mend it and it can't be removed. Only the server's log says that a backup is needed, and README.md doesn't mention backups.
2. **A try also stays if only the header was repaired.** I broke off a WAV whose `data` size was 0, as after a dead battery, corrected the size and sent it. It resumed and finished, but the try still looks like lost work. The ticket leaves bodies of the same length to the old rules.
3. **Tries that stay make later uploads slow.** With 20 divided tries that had each announced 1 GB and saved nothing, sending a finished 1 GB WAV again took 13.6 s, and took 1.7 s once they were removed. Every longer upload pays that. At that rate, some 1,200 such tries would outlast the client's wait for `DONE`.
4. **A WAV that was sent undivided is stored again in full when it's extended.** After 3 MB went undivided, as earlier clients sent it, two more bytes of sound gave `0 bytes already held`.
5. **Anyone with a token can end another's upload.** I fetched a running try, announced its checksum and sent junk. Its sender got `ERR gone`, and lost no saved bytes, but the spoiled try stayed listed after the real file had finished.

### What else was tried, and was right

- 130,000 random steps against a separate model of README.md's rules, checking every offset, listing, `USAGE` and freed count, and some of the downloads. They had lengths at the edges of digits and pieces, the largest header, mixed divisions, spoiled bytes, open connections and restarts.
- Twelve callers who uploaded, broke off, removed and fetched at once, through 72 kills and shutdowns. All 1,849 recordings that got `DONE` came back exactly, and nobody was refused before `SEND`.
- The largest file, a byte under 64 GiB and all silence. It resumed from a 5 GB try, cleared that, and came back exactly after a restart. The server peaked at 412 MB, and held others up for 0.2 s at most. One byte more was refused. A 12 GB try was removed, and three callers matched 50 GiB at once.
- Sending and fetching at 2 and 8 KB/s, and restarting with full memory.
- Strangers, malformed lines, odd file names, links, empty files, a WAV inside a WAV, headers on both sides of the limit, and the server's own journal as an upload.
- A data folder behind a link. The server refused to start on one that was in use, or had a journal or a table that was cut short or missing.

A full disk and a real power cut weren't tried.

## 2027-01-08, at 360ca70

A second review of the same code, which looked where the first didn't. One new bug, which can cost a recording.

### Bug: the client says "finished" of a file that never existed, if it's written to during the first read

`client send` reads the whole file before it connects. Both inputs change the file a tenth of a second after the client starts.

- **Input 1, a file that's overwritten.** A and B are WAVs with the same 44-byte header, and each has its own 500,000,000 random bytes of sound. Send A, and hang up after 400,000,044 bytes. Start `client send` of A, and write B over that file in place, without truncating it.
- **What it did.** It exited with 0 and `finished: 67895296 bytes already held, 432104748 sent`. `GET` gave about 68 MB of A's sound and then the rest of B's. That's neither recording, and a finished upload can't be removed.
- **Input 2, a WAV that's still growing.** In an empty archive, start `client send` of a WAV that has 500,000,000 random bytes of sound and then a 28-byte `LIST` chunk. Extend it in place: write 96,000 more bytes of sound where the chunk was, then the chunk, and then the header's lengths.
- **What it did.** It exited with 0 and `finished: 0 bytes already held, 500000072 sent`. `GET` gave the old header and sound, and then 28 bytes of the new sound where the header promises the chunk.
- **Right answer.** Either the upload is the file as it was opened, or the client fails and says that the file changed. Rule 8 in NOTES.md says that on "finished" the server has every byte that the file had when it was opened. README.md says the same of a file that's still growing. Someone could wipe their card on that word.

Two near cases were right. Input 1 without the broken-off try failed with "the file may have changed", and input 2 without the chunk stored the file as it was opened.

### Gaps for the owner to decide

None lost any data. The worst is first. The full disks were simulated, by giving the server's writes and its questions about free space a fixed capacity.

1. **On a nearly full disk, a small removal gets other callers refused for minutes.** I filled a 16 GB disk with 14.6 GB of recordings, until one `ERR full`. Uploads of 100 KB then worked six times out of six. Removing a 200 MB try made the server write 48 GB in 140 seconds. Meanwhile 5 of 14 such uploads got `ERR full` before `SEND`, though about 1 GB was free just before each. README.md does warn of a rewrite of "much of the archive", but not of three times its size, or of refusals. Whether this breaks rule 6 depends on what "has room" means.
2. **A download can't be resumed, and a very slow tunnel can keep it from finishing.** Through a local relay that passed 2 KB/s, `client get` of 1 MB was reset after 64 seconds, though bytes were still arriving. It says to run it again, which starts from nothing. It worked at 4 KB/s and above. The reset fits the server library's limit of a minute on a write.
3. **A full disk can refuse a file that's already finished.** `client send` of one said "the server has no room", although there was nothing to store. That's also the command that confirms a file is safe, and that clears old tries.
4. **A plain copy of a busy server's data folder is no backup.** I copied the journal and the tables two seconds apart, in both orders, during uploads. The server refused to start on all four copies, and said why. README.md doesn't say how to make a backup.

### What else was tried, and was right

- Disks of 1.5, 3, 6 and 16 GB that filled up, one of them by another program's file and with a kill while it was full. Removing worked and gave room back, and the finished recordings that I fetched were exact.
- Failing writes and syncs during 25 uploads each, and then a kill. All that got `DONE` came back exactly. A data folder that was moved or deleted while in use gave `ERR down`, and never `DONE`.
- 600 callers uploading and then fetching at once, 60 in 256 MB of memory, and 150 with 256 file descriptors.
- 5,000 WAVs with one header and different lengths of opening silence. `client list` had each once and in order, one more resumed at the exact byte in 0.02 s, and a sample of 200 came back exactly after a restart.
- Uploads of 17 minutes through a relay at 2, 4 and 8 KB/s, and downloads at 4 to 64 KB/s.
- Headers and bodies that look like HTTP, TLS, STUN or this protocol. CR LF, commands sent without waiting, and callers who close their sending half.
- A file that was cut short or renamed over during `client send`.
- `client get` with a 255-byte name, through links, twice to one name, to a name that's taken meanwhile, under `nohup`, with signals, past a limit on file size, and where hard links fail.

A real full disk, a real power cut and a clock that goes backward weren't tried.
