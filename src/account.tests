import test_tabs { css, open_tab }
import server/scenarios { anonymous, checkpoint, wait }
import ./main { play }
import ./helpers/accounts { checker, signed_in }
import ./helpers/forced_states { with_namesakes }
import ./helpers/screens { sign_in_by_form }

test "signing in takes the right password, which its owner can change" with scenarios, test_tabs {
  play(() => {
    (_, tab) = (checker("ann"), open_tab("/"))
    sign_in_by_form(tab, "ann", "a-wrong-one")
    expect tab.is_visible("Those details don't match an account.")
    sign_in_by_form(tab, "ann", "a-password")
    tab.visit("/account")
    tab.type("Current password", "a-password")
    tab.type("New password", "another-password")
    tab.click("Change password")
    expect tab.is_visible("Your password has been changed.")
  })
}

test "a stranger's call to join is refused, with or without a code, and mails nothing"
    with scenarios {
  play(() => {
    since = checkpoint()
    joining = Server.account.join("bo", "bo@example.com", "a-password", each(none, some("")))
    expect anonymous().send(joining) fails e
      and e.kind is :forbidden
      and e.message == "You need an invitation to join."
    wait(1m)
    expect since.outgoing_calls("MAIL bo@example.com").is_empty()
    expect anonymous().send(Server.account.sign_in("bo@example.com", "a-password")) fails _
  })
}

test "someone changes the name that the desk shows for them" with scenarios, test_tabs {
  play(() => {
    tab = signed_in("admin").open_tab("/account")
    tab.type("Your name", "Morag")
    tab.click("Change name")
    expect tab.has_text(css(".shell > header"), "Morag")
  })
}

test "namesakes from an earlier release can keep or respell their name, and nobody can join them" {
  var db = with_namesakes()
  expect set_name(edit db, "bo", each("cy", "CY")) succeeds
  expect set_name(edit db, "di", "Cy") fails _
  set_name(edit db, "ann", "Ann")
  expect set_name(edit db, "ann", "Cy") fails _
}
