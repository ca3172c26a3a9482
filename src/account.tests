import test_tabs { css, open_tab }
import server/scenarios { Reply, anonymous, checkpoint }
import ./main { play }
import ./helpers/accounts { checker, mailed_code, signed_in }
import ./helpers/forced_states { with_namesakes }
import ./helpers/screens { sign_in_by_form }

fn post_join(name: Str, code: Text?) -> Reply {
  anonymous().post_call(Server.account.join(name, "{name}@example.com", "a-password", code))
}

test "signing in takes the right password, which its owner can change" with scenarios, test_tabs {
  play(() => {
    (_, tab) = (checker("ann"), open_tab("/"))
    sign_in_by_form(tab, "ann", "a-wrong-one")
    expect tab.is_visible("Those details don't match an account.")
    sign_in_by_form(tab, "ann", "a-password")
    tab.visit("/account")
    tab.type("Current password", "a-password")
    tab.type("New password", "another-password")
    tab.click("Change password")
    expect tab.is_visible("Your password has been changed.")
  })
}

test "nobody joins without the code that was mailed to their address" with scenarios {
  play(() => {
    since = checkpoint()
    _ = post_join("ann", none)
    code = if anyone_may_join { mailed_code("ann", since) } else { "" }
    refusal = if anyone_may_join { "That code is wrong" } else { "You need an invitation" }
    expect post_join("bo", code).contains(refusal)
    expect anonymous().send(Server.account.sign_in("bo@example.com", "a-password")) fails _
  })
}

test "someone changes the name that the desk shows for them" with scenarios, test_tabs {
  play(() => {
    tab = signed_in("admin").open_tab("/account")
    tab.type("Your name", "Morag")
    tab.click("Change name")
    expect tab.has_text(css(".shell > header"), "Morag")
  })
}

test "namesakes from an earlier release can keep or respell their name, and nobody can join them" {
  var db = with_namesakes()
  expect set_name(edit db, "bo", each("cy", "CY")) succeeds
  expect set_name(edit db, "di", "Cy") fails _
  set_name(edit db, "ann", "Ann")
  expect set_name(edit db, "ann", "Cy") fails _
}
