// Callers who answer truly but slowly, while others remove and upload enough to make the store
// merge its files.
import server/scenarios { wait }
import ./callers {
  Invitation, announce, answer, ask, expect_holds, send, upload, upload_part, with_server,
}
import ./samples { branch_of, noise }

with scenarios

data Outcome { offset: Size, questions: Size }

// Uploads a file, and takes 25 seconds over each answer. Before each, it calls `meanwhile` with the
// question's number.
fn upload_slowly(file: [u8], meanwhile: fn(Size)) -> Outcome {
  var reply = announce("slow", file), questions: Size = 0
  while reply.starts_with("ASK ") {
    questions += 1
    meanwhile(questions)
    wait(25s)
    reply = answer("slow", reply, file)
  }

  expect reply.cut(' ').0 == "SEND"
  Invitation { id, offset } = Invitation.parse(reply)
  expect send("slow", file[offset..]) == "DONE {id}\n"
  expect_holds(id, file)
  Outcome { offset, questions }
}

test "a slow caller whose match is removed resumes at the last byte that's still held" {
  with_server(() => {
    has_branch = each(true, false)
    song = noise(1, 2_000_000)
    _ = upload(song[..160_000])
    abandoned = upload_part(song, 1_800_000).id
    outcome = upload_slowly(song, question => if question == 2 {
      expect ask("REMOVE {abandoned}") == "OK 1640000"
      if has_branch { _ = upload(branch_of(song, 160_100)) }
      _ = upload(noise(2, 300_000))
    })

    expect outcome.offset == if has_branch { 160_100 } else { 160_000 }
    expect outcome.questions <= 12
  })
}

test "removing and adding unrelated files costs a slow caller no more questions" {
  with_server(() => {
    song = noise(1, 2_000_000)
    _ = upload(song[..1_600_000])
    _ = upload_part(song, 1_800_000)
    outcome = upload_slowly(song, question => {
      unrelated = upload_part(noise(u64(10 + question), 300_000), 200_000).id
      expect ask("REMOVE {unrelated}").starts_with("OK ")
      _ = upload(noise(u64(20 + question), 300_000))
    })

    expect outcome.offset == 1_800_000 and outcome.questions <= 6
  })
}
