# Uploads recognized by content

This is a server that keeps recordings, and a command-line client that sends them to it. It's for someone who uploads large files over a poor link, or from borrowed computers. If an upload breaks off, you send the file again and it carries on from the exact byte, even if the file has been renamed, extended or moved to another computer, or has had its WAV header rewritten.

It needs no session and no name to do that. The server asks for checksums of chosen beginnings of the file, finds the longest one that it already holds, and takes only the rest.

## Running it

Run these in a shell, from the project's top. They build both programs, and start a server that keeps its archive in the folder `data`.

    stet build -o tmp/server
    stet build src/client/main.stet -o tmp/client

    export TOKEN=$(head -c 18 /dev/urandom | base64) SERVER=127.0.0.1:9000
    TOKENS=killa:$TOKEN tmp/server --listen $SERVER --data data &
    until tmp/client usage 2> /dev/null; do sleep 1; done    # 0 uploads in 0 bytes

Now send a file, and send it again once it has been renamed and extended. Only its new end is sent the second time.

    head -c 5000000 /dev/urandom > tmp/ZOOM0001.WAV
    tmp/client send tmp/ZOOM0001.WAV    # ID finished: 0 bytes already held, 5000000 sent
    mv tmp/ZOOM0001.WAV tmp/market.wav
    head -c 1234 /dev/urandom >> tmp/market.wav
    tmp/client send tmp/market.wav      # ID finished: 5000000 bytes already held, 1234 sent
    tmp/client usage                    # 2 uploads in 5001234 bytes

Last, fetch the newer upload by its id, and stop the server.

    ID=$(tmp/client list | tail -n 1 | cut -d ' ' -f 1)
    tmp/client get $ID tmp/copy.wav
    cmp tmp/market.wav tmp/copy.wav && echo same    # same
    kill $!

The client finds the server's address in `SERVER`, and its own token in `TOKEN`. It has five commands.

| Command | What it does |
|-|-|
| `client send FILE` | It uploads whatever the server lacks of the file. Run it again if it breaks off. |
| `client list` | It lists the uploads, the oldest first, each with its id and whether it's finished. |
| `client get ID FILE` | It saves an upload as a new file, or as much of an unfinished one as the server has. |
| `client remove ID` | It removes an unfinished upload. |
| `client usage` | It says how many uploads there are, and how many bytes they take. |

An unfinished upload is called a *try*. Finishing a file usually clears away your earlier tries at it, and any other try stays until someone removes it. A finished upload can't be removed, and nothing expires by itself.

The server's `TOKENS` is a list of `name:token` pairs with commas between them. Everyone who has a token shares one archive and is trusted. They can read every upload and remove any try, and there are no quotas. The connection isn't encrypted, so on a network that you don't trust, reach the server through an SSH or TLS tunnel.

## Limits

- A file has to be under 64 GiB, and the server holds up to a million uploads.
- Don't send a file while it's being recorded. The client refuses one that it sees changing, as "Files that change" below says.
- `client get` starts from nothing each time, and a very slow link can keep it from finishing. Through a tunnel at 2 KB/s it was reset after a minute, and at 4 KB/s it worked.
- Nothing repairs a recording that the server's disk has damaged. `client send` of it says that the server's copy is damaged, so keep that file.
- A try that the disk has damaged can't be removed. `client remove` says that the connection was lost, however often it's run, and so does `client send` if the damage is in that try's header. The way out is a backup.

## Backups

A backup is the only cure for damage. The server's log names a damaged file in the data folder, which may in time stop other uploads too. Damage is only found when the bytes are read from the disk, and those that were used lately may be read from memory.

**A plain copy of a running server's folder may not open.** So to make a backup, stop the server with Ctrl-C or SIGTERM, wait for it to exit, and copy the whole folder to one on another disk, here BACKUPS. Then start the server again.

    cp -a data "$BACKUPS/data-2027-01-09" && sync

To restore one, stop the server, put a copy of the backup in the folder's place, and start it.

    mv data data.damaged && cp -a "$BACKUPS/data-2027-01-09" data

That loses whatever was uploaded after the backup. So first fetch what you can of that with `client get`, and send it again afterward.

## What's proved

`stet prove` proves these for every input. A WAV's *header* is the part before its sound, and the rest is its *body*. Any other file is all body. The words in capitals are messages of the protocol, which is described further down.

Recordings stay apart:
- An upload begins with the header that it's given, and keeps it. Continuing it adds to its body exactly the bytes that were read from its connection.
- Beginning or continuing an upload changes no other, except by replacing a try at the same file, or by clearing one.
- A try is only replaced if it's unfinished, announced the same length and checksum, and has a header with the same SHA-256. The upload that takes its place has all of its body, but may have wrong bytes after that.
- However many tries there are to replace, finding them takes at most one lookup in the tree for each byte that the upload has.
- A finished upload's record is never changed or removed. This is also checked on every change.

Resuming:
- Whatever a caller answers, its upload resumes right after its header, or else after stored bytes of a body whose SHA-256 it gave.
- A caller is only sent to a finished copy that was divided differently if that has the caller's header, and then bytes whose SHA-256 the caller gave.
- If there's no such copy and the answers are true, the caller isn't asked to send any beginning of its body that some stored body had, from the first question until `SEND`. That holds whatever its header is, and whatever else is added or removed meanwhile.
- That takes at most six questions. For true answers, up to six more follow only when a match that the server had found is no longer all there.
- If there's no such copy, an archive that has room accepts any upload whose announced checksum, header and answers are true. It then accepts the file's next bytes, unless the upload has been removed, replaced or cleared. The file's last bytes finish it.

Removing:
- Every other upload keeps its header and all of its body.
- Every stored byte belongs to some upload, even between the steps of a long removal, and no beginning of a body is stored twice. So a removal frees all that no other upload uses.
- Any unfinished upload can be removed, and each step reports exactly what it freed.

Clearing:
- A try is only cleared if it's unfinished, announced a shorter body than the finished upload's, and has stored a beginning of that.
- The file that it announced also has one of the two forms under "Which tries are cleared", by its length and checksum. Reading the `data` size from a WAV's header is only tested.
- Its header goes with it. No byte of any body is freed, and no other upload changes.

On the connection:
- No command is run, and the archive isn't read, until the library has accepted the caller's token.
- Every change to the archive goes through the code that waits for room. How long that waits is only tested.
- `SEND` has the id of a saved upload, and the number of bytes that it has.
- `DONE` has the id of a saved, finished upload whose stored bytes, header and body together, have the announced length and checksum.
- `GET` sends the length and the checksum of the upload's stored bytes, and then just its header and its body, in order. It sends all of them unless the connection is ended.

Where the proofs stop:
- They take the libraries' word for the store's tables, its saving and the socket. The store may still refuse a change or a read, as when the disk is full or failing.
- They suppose that no stored beginning has the same SHA-256 as a different beginning of the caller's file.
- They suppose that the data on disk is as the server wrote it. Finding damage is left to the store's own checksums, and is only tested.
- Bytes are "freed" once the archive no longer has them. They may still be on the disk, as "Disk" below says.
- They don't rule out a panic, which ends that connection and discards its change, or running out of memory, or work that's slow or never ends.
- Each step of an upload is proved by itself, and no one proof spans a whole connection. So an upload that has a header is proved to have its checksum only if each step is handed the running hash that the last one left.

## What's only tested

`stet test --scripts` checks these on examples and generated inputs, but they aren't proved.

- Commands and checksums are read correctly, and each command reaches the right handler with its header. The lengths in `ASK`, and the length and the checksum in the reply to `GET`, are written correctly.
- An honest upload gets all the way to `DONE`.
- Every try that an upload has overtaken is replaced. A finished file is found however it's divided, and is listed once, unless copies that were divided differently were sent at the same time.
- Every try that meets the three conditions for clearing is found and cleared before `DONE`, and none by an upload that doesn't finish.
- Every match is read back before `SEND`, and a damaged one gets `ERR damaged`.
- Other callers are served while a long match is checked, and it's never all in memory.
- Archives from before there were headers open with every upload intact.
- The replies to `LIST` and `USAGE` are right, and so are the total in the reply to `REMOVE` and each refusal's reason.
- A slow, honest caller isn't refused while others remove and upload, and one who waits doesn't use more memory for that.
- A removal of many steps costs a caller only one new search.
- Bytes are saved once their connection pauses.
- Removing works when the disk or the memory is full. So does reading when the memory is, and sending a finished file again when the disk is.
- Time alone rewrites nothing, and removed bytes' room is given back. Callers wait for that as "Disk" below says.
- The client works as this page says, which includes dividing a WAV at the right byte and noticing a file that changes. Nothing about its commands is proved.
- What was confirmed survives crashes, power cuts and failing disks, and callers who act at once don't disturb each other.

## Files that change

`client send` reads the whole file before it connects. If the file is written to during that read, even only at its end, it exits with 1, says that the file changed, and adds nothing. After that read, bytes that are added at the end are left for another upload, and any other change can at worst make the upload fail. The client goes by the file's size and modification time, so it can't see a change that keeps both:
- one in the same tick of the disk's clock as the write before it. A tick is a few milliseconds, or two seconds on a card that's formatted as FAT.
- one that puts the time back afterward, or is made through a memory mapping.
- the rest of a single write that began before the file was opened.
- one from another computer, which a network disk may report late.

`client send` also refuses a device, a pipe, and a file that has more bytes than its length says, as those in /proc do.

## WAVs

The client divides a WAV, whatever its name, into a header and a body, so that a rewritten header costs only that header. A WAV begins with `RIFF`, `RF64` or `BW64`, any four bytes and `WAVE`, and its header ends after the name and size of its first `data` chunk. The header always counts as sent. There are limits:
- A file is sent undivided if it isn't a WAV, or if no such header ends within the file and within 262,144 bytes.
- A WAV that was sent undivided, finished or not, isn't matched by its sound. That includes all that earlier clients sent. A finished one is still recognized if it's sent again unchanged.
- Other formats' headers and edits inside the sound aren't recognized. Such a file is sent again from the first byte that changed.

## Which tries are cleared

When an upload finishes, it clears the tries from when the recording was shorter. So does sending a finished file again, divided as before. An unfinished upload is cleared if all of these hold:
- It announced a shorter body.
- Its stored body is a beginning of the finished one's. The headers needn't be the same.
- The file that it announced has one of two forms, by its checksum. One is its own header and then a beginning of the finished body. The other is for two WAVs: its own header, as much of the finished sound as that header's `data` size says, a zero pad byte if that's odd, and then whatever follows the finished sound and its pad byte.

Any other try stays until it's removed. That includes another recording that broke off in the same opening silence, a try with a spoiled header, and a WAV's try that had already stored some of the chunk after its sound, or whose chunk has changed since.

The second form goes by the two `data` sizes. If the finished WAV's is more than its body, all of that body counts as its sound. So a false size matters only to a try that had a chunk or a pad byte after its sound. Unless its bytes happen to fit one of the forms anyway, such a try:
- stays if its own `data` size is false, or if the finished WAV's is false and less than its body.
- is cleared if only the finished WAV's is false, that's more than its body, and just a zero pad byte followed the try's sound. If a chunk followed, it stays.

An RF64 usually has 4,294,967,295 as its `data` size, and its true size in a `ds64` chunk, which the server doesn't read. So an extended RF64's try stays if a chunk or a pad byte followed its sound.

Clearing frees a try's header, and no byte of any body. A finished upload is never cleared. An upload that breaks off or gets `ERR mismatch` clears nothing, and nor does opening an archive.

## Disk

The clock never causes a rewrite, so **removed bytes can stay on the disk indefinitely.** They can't be fetched, but someone who can read the data folder may find them. Their room is given back:
- within a minute or so, if the removal was large beside the archive.
- when the store merges its files, as more is uploaded.
- half a minute after the server starts.
- soon after something has been removed and a caller has found no room, in either order, however small the removal was.

Each of those rewrites the files that hold removed or split pieces. **That work can write several times the archive's size,** and take minutes. On a nearly full disk, it also uses what room there is.

So while the server is giving room back, a caller who finds none waits, before or after `SEND`. It gets `ERR full` only if none has come for five minutes, or there's still none when that work is over. At other times `ERR full` comes at once.

Once an archive has an upload with a header, a server from before `HEADED` refuses to open it.

## Memory

The tree keeps about 1 KB in memory for each piece of up to 256 KiB, so allow some 4 MB for each GB of recordings. A piece also ends wherever an upload paused, stopped or branched off, and split pieces are never joined again. At three quarters of the memory limit, which is `STET_MEMORY` or else the machine's, uploads get `ERR full`. Under 96 MB, a full server may also be unable to answer other commands.

Fifty callers who waited in their questions, while others uploaded 1 GB, added about 1 MB to the peak.

## The protocol

Messages are lines of words. Lengths are decimal, and a checksum is a SHA-256 in hex, as `head -c LENGTH FILE | sha256sum` prints it. The first line is `AUTH token`, which gets `OK`. An upload then goes like this:

    caller: UPLOAD length checksum [label]    the whole file, and a note for people
    server: ASK length length …               up to 63 beginnings
    caller: SUMS checksum checksum …          one for each length
    server: SEND id offset
    caller: the file's bytes from offset on, if there are any
    server: DONE id                           it's all on disk, and has the file's checksum

There are at most six questions, and at most six more for each time that a removal cuts the caller's match short. So answer until `SEND` comes, even if a question repeats.

A caller can instead divide its file into a header and a body. `UPLOAD` means an empty header.

    caller: HEADED header-length length checksum [label]
    caller: the header's bytes

The length and the checksum are the whole file's. A header is at most 262,144 bytes and no longer than the file, and nothing is added until all of it has come. The rest goes as above, but `ASK` and `SUMS` are about beginnings of the body, which can match any upload's body. The offset in `SEND` is the header's length plus the match.

The server reads through every match before it says `SEND`, and says `ERR damaged` instead if its disk has damaged that. The read takes about a second for each GB on a fast disk, and so does `GET` of an unfinished upload that has a header.

Each upload keeps its own header, and `GET` and `LIST` treat it and the body as one file. If the file is already finished, with whatever header length, an honest caller gets `SEND` at the file's length and the first copy's id, even if the server has no room.

Earlier tries have gone before `DONE`. Their ids then get `ERR missing`, and a connection that's still sending one gets `ERR gone`. Checking a try that has a header takes about a second for each GB that it announced, and one without takes some 50 microseconds. A try that turns out to be another recording is checked again by each longer upload that begins as it does, until it's finished or removed.

| Other commands | Reply |
|-|-|
| `GET id` | `OK length checksum`, and then the bytes that are held |
| `REMOVE id` | `OK bytes-freed`, which are its header and the bytes of its body that no other upload uses |
| `LIST [after-id]` | `OK count`, and then up to 500 lines of `id finished-or-unfinished bytes-held length checksum last-active [label]` |
| `USAGE` | `OK uploads bytes-stored`, which counts each header in full, and shared bytes of bodies once |

A refusal is `ERR reason`, and closes the connection. share/refusal.stet lists the reasons. A label is at most 1,024 bytes.

## How it works

- **src/tree.stet** keeps the bodies on disk, in a tree that branches at the byte where they first differ.
- **src/digits.stet** chooses the questions. Each finds one base-64 digit of the match's length, across all branches at once.
- **src/search.stet** looks for the answers in the tree. It keeps only those answers, so a caller who waits costs next to nothing. If the match is cut short during the questions, a new search finds what's left.
- **src/archive.stet** has the uploads, each of which has a header and points to a node of the tree, and the claims about them.
- **src/talk.stet** and **protocol.stet** handle a connection. **questions.stet** and **transfer.stet** take an upload, and **download.stet** sends one back.
- **src/stored.stet** reads and hashes stored bytes a piece at a time, which is how a match is read back, and checked behind a new header.
- **src/copies.stet** handles a finished file that's sent again, however it's divided.
- **src/clearing.stet** tells a finished recording's earlier tries from other recordings, and clears them.
- **src/removals.stet** removes an upload in steps, and lets a new search wait until those are over.
- **src/room.stet** decides when the store rewrites its files, and has callers wait for the room.
- **src/client/** is the client.
- **share/wav.stet** finds a WAV's header for the client, and its `data` size for the server.

The files that end in `_terms` define the words that claims use, and those that end in `_proofs` have lemmas.

## Where the tests are

src/histories.tests compares the whole server with a plain list of files. Its generated callers divide files in different places, give false checksums, spoil headers and bodies, break off, and upload or remove things in the middle of each other's questions. src/slow_callers.tests does that to a caller who's slow enough for the store to merge its files, and src/full_disk.tests has the tests of a full disk. The helpers that tests share are in src/callers.tests, clients.tests, machine.tests and samples.tests.

The scripts run the built programs, and share test/helpers.sh:
- test/resuming_and_removing.sh resumes and removes files of 100 MB, through a kill and with many callers at once.
- test/headers.sh sends rewritten WAVs, and test/long_match.sh extends a long one.
- test/clearing.sh and test/closing_chunks.sh finish WAVs that broke off when they were shorter.
- test/odd_files.sh sends devices and the like, and test/changing_files.sh writes to files while they're sent.
- test/freed_room.sh watches the data folder shrink, test/full_memory.sh fills the server's memory, and test/waiting_callers.sh measures it while callers wait.
- test/damage.sh flips a stored bit and restores a backup.
- test/old_archive.sh and test/old_tries.sh open earlier servers' data.

Two more are too slow for `stet test --scripts`, and are run by hand. slow/slow_caller.sh has a very slow caller's match removed, and slow/long_match.sh times other callers while 2 GB are checked.

By hand, a file of 8 GB went up at about 100 MB/s, with the server under 100 MB of memory, and the largest that's allowed, all silence, came back exactly. Also by hand, an upload that had a million undivided tries to check took 47 seconds, and held other callers up once, for 0.4 seconds.
