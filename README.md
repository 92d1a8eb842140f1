# Uploads recognized by content

A TCP server that resumes an upload with no session and no name to go by. It asks the caller for checksums of chosen beginnings of its file, finds the longest one that it already holds, and takes only the rest. So a recording can be renamed, extended or moved to another computer, and still carry on from the exact byte. A command-line client comes with it.

## Running it

    stet build -o tmp/server
    stet build src/client/main.stet -o tmp/client

    export TOKEN=$(head -c 18 /dev/urandom | base64) SERVER=127.0.0.1:9000
    TOKENS=killa:$TOKEN tmp/server --listen $SERVER --data data &

Once it says that it's listening:

    head -c 5000000 /dev/urandom > tmp/ZOOM0001.WAV
    tmp/client send tmp/ZOOM0001.WAV    # ID finished: 0 bytes already held, 5000000 sent
    mv tmp/ZOOM0001.WAV tmp/market.wav
    head -c 1234 /dev/urandom >> tmp/market.wav
    tmp/client send tmp/market.wav      # ID finished: 5000000 bytes already held, 1234 sent
    tmp/client usage                    # 2 uploads in 5001234 bytes
    tmp/client list

If an upload breaks off, send the file again. `client get ID FILE` fetches an upload, finished or not, and `client remove ID` removes an unfinished one.

TOKENS is a list of `name:token` pairs with commas between them. Everyone who has a token can read every upload. The connection isn't encrypted, so on a network that you don't trust, reach the server through an SSH or TLS tunnel.

## The protocol

Messages are lines of words. Lengths are decimal, and a checksum is a SHA-256 in hex, as `head -c LENGTH FILE | sha256sum` prints it. The first line is `AUTH token`, which gets `OK`. An upload then goes like this:

    caller: UPLOAD length checksum [label]    the whole file, and a note for people
    server: ASK length length …               up to 63 beginnings, in each of up to six questions
    caller: SUMS checksum checksum …          one for each length
    server: SEND id offset
    caller: the file's bytes from offset on, if there are any
    server: DONE id                           it's all on disk, and has the file's checksum

| Other commands | Reply |
|-|-|
| `GET id` | `OK length checksum`, and then the bytes that are held |
| `REMOVE id` | `OK bytes-freed` |
| `LIST [after-id]` | `OK count`, and then up to 500 lines of `id finished-or-unfinished bytes-held length checksum last-active [label]` |
| `USAGE` | `OK uploads bytes-stored`, which counts shared bytes once |

A refusal is `ERR reason`, and closes the connection. share/refusal.stet lists the reasons. A file has to be under 64 GiB and a label at most 1,024 bytes, and the server holds up to a million uploads.

## How it works

- **src/tree.stet** keeps the bytes on disk, in a tree that branches at the byte where recordings first differ.
- **src/digits.stet** chooses the questions. Each finds one base-64 digit of the match's length, across all branches at once.
- **src/search.stet** looks for the answers in the tree. If the match is removed during the questions, it finds what's left of it by questioning an earlier version of the tree in the caller's place.
- **src/archive.stet** has the uploads, each of which points to a node of the tree, and the claims about them.
- **src/talk.stet**, **transfer.stet** and **protocol.stet** handle a connection, and **src/client/** is the client.

## What's proved

These are about the changes that the server saves, and take the store library's word for its tables.

- Continuing an upload adds exactly the given bytes to it.
- Beginning or continuing an upload changes no other, except that it may replace unfinished ones that announced the same length and checksum. It then has all of their bytes.
- An upload resumes at 0, or else after stored bytes whose SHA-256 the caller gave for exactly that length.
- Removing an upload leaves every other upload with all of its bytes.
- The checksum that decides whether an upload is finished is that of its stored bytes.
- A finished upload's record is never changed or removed. This is also checked on every change.
- An upload takes at most six questions.

## What's only tested

- The match is the longest one, no beginning is stored twice, and a removal frees all that no other upload uses. These are compared with a plain list of files, on generated recordings.
- Honest uploads are accepted, and the protocol, downloads and client pass on the right bytes and checksums.
- What was confirmed survives crashes, power cuts and failing disks, and callers who act at once don't disturb each other.

test/run.sh runs the built programs on 100 MB files. The largest that has been tried, by hand, is 8 GB, which went up at about 100 MB/s with the server under 100 MB of memory.
