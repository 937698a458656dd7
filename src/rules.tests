import tasks
import server/scenarios { anonymous, kill, start }
import ./account { joined, signed_in }
import ./main { play }
import ./people { invited }

with scenarios

pub fn advice(avoid: Str, prefer: Str) -> Advice {
  Advice { avoid, prefer, reason: "It's plainer." }
}

test "only an editor adds a rule, and only someone who is signed in reads it" {
  play(() => {
    (editor, writer) = (signed_in("admin"), joined("wren"))
    adding = Server.rules.add(advice("utilize", "use"))
    expect writer.send(adding) fails e and e.kind is :forbidden
    _ = editor.send(adding)
    expect writer.send(Server.rules.list()).map(rule => rule.advice) == [advice("utilize", "use")]
    expect anonymous().send(Server.rules.list()) fails e and e.kind is :signed_out
  })
}

test "a rule is added once, even if it's sent again after the server is killed" {
  play(() => {
    editor = signed_in("admin")
    same_call = editor.with_header("idempotency-key", "k1")
    id = same_call.send(Server.rules.add(advice("utilize", "use")))
    kill()
    start([])
    expect same_call.send(Server.rules.add(advice("utilize", "use"))) == id
    expect editor.send(Server.rules.list()).size == 1
  })
}

test "of several editors who add the same wording at once, one succeeds and the rest are told" {
  play(() => {
    editors = ["ann", "bo", "cy"].map(name => invited(name, :editor).0)
    spellings = ["prior to", "Prior To", " prior\n\nto "]
    replies = tasks.map_index(3, i => {
      editors[i].post_call(Server.rules.add(advice(spellings[i], "before")))
    })

    expect replies.count(reply => reply.contains("There's already a rule for")) == 2
    expect editors[0].send(Server.rules.list()).size == 1
  })
}

test "a rule has to change something, if only a capital" {
  play(() => {
    editor = signed_in("admin")
    expect editor.send(Server.rules.add(advice("web", " web "))) fails e
      and e.message == "That's the same as the wording to avoid."
    _ = editor.send(Server.rules.add(advice("Web", "web")))
  })
}
