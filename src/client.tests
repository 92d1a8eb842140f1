// These tests run the real client and the real server, each on simulated machines.
import tasks
import server/scenarios {
  CommandResult, HostProcess, TestHost, close, main_host, host, listen_at, read_file,
  set_disk_fault, start_command, wait, write_bytes, write_file,
}
import /share/beginning { Beginning }
import ./callers { ask, token, upload_part, with_server }
import ./clients { expect_sent, run_client }
import ./samples { noise, wav, wav_header }

with scenarios

test "a recording that was renamed and extended carries on from another computer" {
  with_server(() => {
    first_size = each(0, 262_144, 600_000)
    recording = "allillanchu ".repeat(60_000)
    host("school").write_file("ZOOM0001.WAV", recording[..first_size])
    expect run_client("school", "send ZOOM0001.WAV").exit_code == 0

    host("cafe").write_file("market.wav", recording)
    report = run_client("cafe", "send market.wav").stdout
    id = report[..32]
    expect report == "{id} finished: {first_size} bytes already held, {720_000 - first_size} sent\n"

    expect run_client("home", "usage").stdout == "2 uploads in 720000 bytes\n"
    listing = run_client("home", "list").stdout
    expect listing.lines() is [first, second]
      and first.ends_with(" ZOOM0001.WAV")
      and second.ends_with(" market.wav")
    expect run_client("home", "get {id} copy.wav").exit_code == 0
    expect host("home").read_file("copy.wav") == recording
  })
}

test "a WAV whose header is rewritten sends only that header and its new sound" {
  with_server(() => {
    sound = noise(1, 630_100)
    _ = expect_sent("a.wav", wav(sound[..600_000]), 0)
    extended = wav(sound[..630_000])
    id = expect_sent("b.wav", extended, 600_000)
    expect expect_sent("renamed", extended, 630_000) == id
    expect run_client("home", "usage").stdout == "2 uploads in 630088 bytes\n"

    _ = expect_sent("notes.wav", wav(sound[..630_000], 603) + sound[630_000..], 630_000)
    unknown: [u8; 4] = [255; 4]
    _ = expect_sent(
      "long.wav",
      concat(["RF64", unknown, extended[8..40], unknown, extended[44..]]),
      630_000,
    )
    expect run_client("home", "usage").stdout == "4 uploads in 630888 bytes\n"
  })
}

test "a WAV is divided only if its header ends within the file and within 262,144 bytes" {
  with_server(() => {
    sound = noise(1, 1_000)
    _ = expect_sent("a.wav", wav(sound), 0)
    _ = expect_sent("header.wav", wav([]), 0)
    _ = expect_sent("cut.wav", wav(sound)[..40], 0)
    _ = expect_sent("longest.wav", wav(sound, 262_144 - 52), 1_000)

    // All that this shares is the "RIFF" of the other file that's undivided.
    _ = expect_sent("too_long.wav", wav(sound, 262_146 - 52), 4)
  })
}

fn letters(size: Size) -> List<u8> { "abcdefghij".repeat(size / 10 + 1).bytes[..size] }

// A usual header whose `data` size needn't be true.
fn header_saying(name: Str, size: u32) -> List<u8> {
  concat([name, wav_header(0)[4..40], size.le_bytes()])
}

test "an RF64's try is cleared unless a chunk followed its sound" {
  with_server(() => {
    chunk = concat(["LIST", u32(20).le_bytes(), "INFOINAM", u32(8).le_bytes(), "market  "])
    (chunk_size, usage) = each((0, "OK 1 2044"), (28, "OK 2 2116"))
    header = header_saying("RF64", 4_294_967_295)
    _ = upload_part(letters(1_000) + chunk[..chunk_size], 500, header: header)
    _ = expect_sent("b.wav", header + letters(2_000) + chunk[..chunk_size], 500)
    expect ask("USAGE") == usage
  })
}

test "a padded try is cleared by a WAV whose data size is more than its body" {
  with_server(() => {
    _ = upload_part(letters(1_001) + [0], 500, header: wav_header(1_001))
    _ = expect_sent("b.wav", header_saying("RIFF", 1_000_000) + letters(2_000), 500)
    expect ask("USAGE") == "OK 1 2044"
  })
}

test "a try can be fetched as far as it got, and removed" {
  with_server(() => {
    id = upload_part(letters(2_000), 500, header: wav_header(2_000)).id
    expect run_client("home", "get {id} copy.wav").exit_code == 0
    expect host("home").read_file_bytes("copy.wav") == wav(letters(2_000))[..544]
    expect run_client("home", "remove {id}").stdout == "removed: 544 bytes freed\n"
    expect run_client("home", "usage").stdout == "0 uploads in 0 bytes\n"
  })
}

test "a wrong token is explained" {
  with_server(() => {
    expect host("home").run_command("SERVER=server:8090 TOKEN=wrong usage", program: "client")
      == CommandResult { exit_code: 1, stderr: "client: the token is wrong\n" }
  })
}

test "a refusal is explained, and a download replaces no file" {
  with_server(() => {
    host("cafe").write_file("a.wav", "RIFF....market")
    id = copy run_client("cafe", "send a.wav").stdout[..32]
    expect run_client("cafe", "remove {id}")
      == CommandResult { exit_code: 1, stderr: "client: a finished upload can't be removed\n" }

    host("cafe").write_file("b.wav", "RIFF....harvest")
    expect run_client("cafe", "get {id} b.wav").exit_code == 1
    expect host("cafe").read_file("b.wav") == "RIFF....harvest"
  })
}

test "a refusal is heard while a long file is still being sent" {
  with_server(() => {
    host("cafe").write_file("a.wav", "allillanchu ".repeat(300_000))
    set_disk_fault(:slow(1s))
    (result, _) = tasks.all(
      () => run_client("cafe", "send a.wav"),
      () => {
        wait(3s)
        run_client("home", "remove {run_client("home", "list").stdout[..32]}")
      },
    )
    expect result.stderr == "client: the upload was removed, or another caller has resumed it\n"
    expect run_client("home", "usage").stdout == "0 uploads in 0 bytes\n"
  })
}

// These include the hidden file that a download is first written to.
fn downloaded_files(machine: TestHost) -> List<Text> {
  machine.edit_disk(disk => disk.files.keys()).filter(name => name.contains("copy.wav"))
}

test "a download survives a power cut, and one that can't be written leaves no file" {
  with_server(() => {
    host("cafe").write_file("a.wav", "RIFF....market")
    id = copy run_client("cafe", "send a.wav").stdout[..32]
    home = host("home")
    home.set_disk_fault(:full)
    expect run_client("home", "get {id} copy.wav").exit_code == 1
    expect downloaded_files(home).is_empty()

    home.set_disk_fault(:ok)
    expect run_client("home", "get {id} copy.wav").exit_code == 0
    home.power_loss()
    expect home.read_file("copy.wav") == "RIFF....market"
  })
}

// ## With a pretend server

const some_id = "0".repeat(32)

// Starts the client, and accepts its token. The test then plays the server, on the connection
// "pretender". The client's first request has to begin with the word `command`.
fn start_with_pretender(arguments: Str, command: Str) -> HostProcess {
  listen_at("pretender", 9000)
  process = start_command("SERVER=127.0.0.1:9000 TOKEN={token} {arguments}", program: "client")
  _ = reply("")
  expect reply("OK\n").starts_with("{command} ")
  process
}

// Returns what the client says next.
fn reply(text: Str) -> List<u8> { write_bytes("pretender", text, 1s).bytes() }

// Starts a download of "RIFF....market" to copy.wav, from a server that has only sent these bytes.
fn start_download(sent: Str) -> HostProcess {
  download = start_with_pretender("get {some_id} copy.wav", "GET")
  _ = reply("OK {Beginning.of("RIFF....market").words()}\n{sent}")
  download
}

test "a download that's damaged or cut short leaves no file" {
  with_server(() => {
    body: Str = each("RIFF....marked", "RIFF..")
    download = start_download(body)
    close("pretender")

    expect download.wait_for_exit(1s) == 1
    expect download.stderr().contains(if body.size == 14 { "wrong checksum" } else { "was lost" })
    expect read_file("copy.wav") is none
  })
}

test "the client waits for a server that takes long to hash what it holds" {
  with_server(() => {
    download = start_with_pretender("get {some_id} copy.wav", "GET")
    wait(30m)
    _ = reply("OK {Beginning.of("RIFF").words()}\nRIFF")

    expect download.wait_for_exit(1s) == 0
    expect read_file("copy.wav") == "RIFF"
  })
}

test "the client waits longer for DONE, the more there is to check the earlier tries against" {
  with_server(() => {
    write_file("a.wav", List.filled(20_000_000, u8(0)))
    upload = start_with_pretender("send a.wav", "UPLOAD")
    _ = reply("SEND {some_id} 20000000\n")
    wait(10m)
    _ = reply("DONE {some_id}\n")

    expect upload.wait_for_exit(1s) == 0
  })
}

test "a download doesn't replace a file that was made while it ran" {
  with_server(() => {
    download = start_download("RIFF")
    write_file("copy.wav", "RIFF....harvest")
    expect downloaded_files(main_host()).size == 2
    _ = reply("....market")

    expect read_file("copy.wav") == "RIFF....harvest"
    expect download.wait_for_exit(1s) == 1
    expect downloaded_files(main_host()).size == 1
  })
}

test "a download that's stopped by a signal leaves nothing on the computer" {
  with_server(() => {
    download = start_download("RIFF")
    download.signal(each(:int, :term, :hup))

    expect download.wait_for_exit(1s) is some(exit_code) and exit_code > 128
    expect download.stderr() == ""
    expect downloaded_files(main_host()).is_empty()
  })
}
