import server/access_test { Customer }
import server/scenarios { anonymous }
import server/two_worlds
import ./account { joined, signed_in }
import ./main { play }
import ./people { invited }
import ./proposals { proposed }
import ./rules { add_rule }

// This fails if a user can see or change what's another's, or use what's only for editors. It finds
// each export by itself. What everyone is meant to see is listed here.
test "each route keeps users apart" with scenarios {
  set_time_limit(5m)
  access_test.run(play, set_up_users, [
    :shared("/_calls/account/join"),
    :shared("/_calls/reset/*"),
    :shared("/_calls/rules/list"),
    :shared("/_calls/checking/current_list"),
  ])
}

// The test above lets a `:shared` route send anything. This one plays a scene twice, changing only
// a secret, and fails if any route then sends an outsider something different.
test "only editors can tell what a writer's email address is" with scenarios {
  set_time_limit(5m)
  two_worlds.run(play, worlds => {
    (admin, (bo, _)) = (signed_in("admin"), invited("bo"))
    _ = worlds.secretly_either(
      owner: admin,
      outsiders: [bo, anonymous()],
      () => admin.post_call(Server.people.invite("Ann", "ann@example.com", :writer)),
      () => admin.post_call(Server.people.invite("Ann", "amy@example.com", :writer)),
    )

    _ = proposed(bo, add_rule(admin, "example", "sample"), "ann example")
  })
}

test "nothing that another writer reads or does tells him of a proposal" with scenarios {
  set_time_limit(5m)
  two_worlds.run(play, worlds => {
    rule = add_rule(signed_in("admin"), "manpower", "staff")
    (wren, (will, _)) = (joined("wren"), invited("will"))
    _ = worlds.secretly(owner: wren, outsiders: [will, anonymous()], () => {
      wren.post_call(Server.proposals.propose(rule.id, "Manpower Group", "It's a name."))
    })

    _ = proposed(will, rule, "Manpower Group")
  })
}

// List what a lower role may use after `except`, so that a route that's added later is refused too.
const only_for_admins = """
  /_calls/people/* except /_calls/people/list /_calls/people/invite /_calls/people/withdraw
  /_calls/people/set_disabled
  """

// This is called for each of two users, on one server. If the test can't make an export work, it
// prints a line to add here, and a release waits for that.
fn set_up_users(name: Str) -> Customer {
  (user, signed_out, admin) = (joined(name), joined("old-{name}"), signed_in("admin"))
  expect signed_out.post("/_calls/sign_out", "").status() == 204
  ((editor, _), (leaver, leaver_id)) =
    (invited("editor-{name}", :editor), invited("left-{name}", :editor))
  rule = add_rule(admin, "word {name.size}", "term")
  for writer in [copy user, copy leaver] {
    _ = proposed(writer, rule, "{rule.advice.avoid} by {name}")
  }

  Customer {
    people: [user],
    staff: [copy admin, copy editor],  // They may see every user's data.
    staff_only: [
      "/_calls/people/*", "/_calls/exceptions/*", "/_calls/review/*", "/_calls/proposals/decide",
      "/_calls/proposals/queue", "/_calls/rules/add", "/_calls/rules/add_many",
      "/_calls/rules/last_edit", "/_calls/rules/remove", "/_calls/rules/update",
    ],
    refused: [(signed_out, "/_calls/account/me"), (editor, only_for_admins)],
    leavers: [(leaver, admin.new_call(Server.people.set_disabled(leaver_id, true)))],
  }
}
