import server/access_test { Customer }
import server/scenarios { anonymous }
import server/two_worlds
import ./main { play }
import ./people
import ./helpers/accounts { checker, invited, programmer, signed_in }
import ./helpers/page_calls { reporting }
import ./helpers/sleeves { add_sleeve, sleeve }

// This finds each export by itself, and fails if anyone can use one that isn't for them. The whole
// desk shares its panels and requests, so those are listed here.
test "each route keeps users apart" with scenarios {
  set_time_limit(5m)
  access_test.run(play, set_up_users, [
    :shared("/_calls/account/join"),
    :shared("/_calls/reset/*"),
    :shared("/_calls/checking/*"),
    :shared("/_calls/correcting/*"),
    :shared("/_calls/desk/*"),
    :shared("/_calls/grading/*"),
    :shared("/_calls/panels/*"),
    :shared("/_calls/requests/*"),
    :shared("/_calls/versions/*"),
  ])
}

// The test above lets a `:shared` route send anything. This one plays a scene twice, changing only
// a secret, and fails if any route then sends an outsider something different.
test "only an admin can tell what a member's email address is" with scenarios {
  set_time_limit(5m)
  two_worlds.run(play, worlds => {
    (admin, bo, cy) = (signed_in("admin"), programmer("bo"), checker("cy"))
    _ = worlds.secretly_either(
      owner: admin,
      outsiders: [bo, cy, anonymous()],
      () => admin.post_call(Server.people.invite("Ann", "ann@example.com", :checker)),
      () => admin.post_call(Server.people.invite("Ann", "amy@example.com", :checker)),
    )
    _ = cy.send(reporting(add_sleeve(bo)))
  })
}

// What a role may use comes after `except`, so that a route that's added later is refused too.
const not_for_checkers: List<Text> = [
  "/_calls/correcting/*",
  "/_calls/grading/*",
  "/_calls/panels/* except /_calls/panels/changes /_calls/panels/list /_calls/panels/one",
  "/_calls/versions/* except /_calls/versions/one",
]

const not_for_visitors = """
  /_calls/* except /_calls/account/join /_calls/account/sign_in /_calls/reset/* /_calls/sign_out
  """

// This is called for each of two users, on one server. If the test can't make an export work, it
// prints a line to add here, and a release waits for that.
fn set_up_users(name: Str) -> Customer {
  (user, signed_out, admin) = (programmer(name), checker("old-{name}"), signed_in("admin"))
  expect signed_out.post("/_calls/sign_out", "").status() == 204
  (measurer, (leaver, leaver_id)) = (checker("checker-{name}"), invited("left-{name}", :programmer))
  _ = measurer.send(reporting(add_sleeve(user, sleeve(name))))
  admin.send(Server.people.set_disabled(leaver_id, true))

  var refused = not_for_checkers.map(routes => (copy measurer, copy routes))
  refused.push((copy user, "/_calls/checking/*"))
  for outsider in [signed_out, leaver, anonymous()] { refused.push((outsider, not_for_visitors)) }
  Customer {
    people: [user, measurer],
    staff: [copy admin],
    staff_only: ["/_calls/people/*"],
    refused,
  }
}
