// earlier_data/ is a data folder that a scene saved at commit 47ae78c, so it has what's refused
// now.
// - Cy, Di and Eve are named "cy", "cy<FFFC>" and "<FFFC>". Pia is a programmer.
// - Beside `desk_with_intended_sizes` there are sizes "M<FFFC>" and "<200B>", and some reasons are
//   "<200E>".
// - Request 4 passed the S, which was then graded to version 3, and Di reopened it at 37.0 × 47.0.
import calls { Edit }
import test_tabs { css }
import extra/data_table { Query }
import server/scenarios { wait }
import ../share/panel_details { Details }
import ./account
import ./main { play_on }
import ./panels
import ./requests
import ./helpers/accounts { renaming, signed_in, taken }
import ./helpers/page_calls { as_seen, closing, issuing, reporting, sending_back, withdrawing }
import ./helpers/sleeves { sleeve }

const state_0: [u8] = embed "earlier_data/state.0"
const state_1: [u8] = embed "earlier_data/state.1"
const state_end: [u8] = embed "earlier_data/state.end"

fn play_on_earlier_data(scene: fn()) {
  play_on(
    [("data/state.0", state_0), ("data/state.1", state_1), ("data/state.end", state_end)],
    () => {
      // Every scene numbers its calls alike, so until then they'd be taken for repeats.
      wait(48h)
      scene()
    },
  )
}

test "people whose saved names match or are blank can sign in, and change them"
    with scenarios, test_tabs {
  play_on_earlier_data(() => {
    (login, name) = each(("cy", "cy"), ("di", "cy\u{fffc}"), ("eve", "\u{fffc}"))
    (person, pia) = (signed_in(login), signed_in("pia"))
    expect person.send(renaming(person, name)) == name
    expect person.send(renaming(person, "\u{2800}")) fails e and e.kind is :invalid
    tab = person.open_tab("/account")
    tab.type("Your name", "Morag")
    tab.click("Change name")
    expect person.send(Server.account.me()).name == "Morag"
    expect pia.send(renaming(pia, "Cy")) fails e and e.message == taken
  })
}

test "panels whose saved sizes match or are blank can be reported on, edited and renamed"
    with scenarios, test_tabs {
  play_on_earlier_data(() => {
    (pia, size) = (signed_in("pia"), each("M", "M\u{fffc}", "\u{200b}"))
    rows = pia.send(Server.panels.list(Query {})).rows
    id = rows.first_where(row => row.details.size == size)?.id else panic("it isn't listed")
    expect signed_in("cy").send(reporting(id)) == 5

    cotton = Details { ..sleeve(size), yarn: "Cotton" }
    expect pia.send(Server.panels.update(id, Edit.of(sleeve(size), cotton))) == cotton
    tab = pia.open_tab("/panels/{id}/details")
    tab.type("Size", "XL")
    tab.click("Save")
    expect tab.texts(css("h1")) == ["Aran · Sleeve · XL"]
  })
}

type Ending = correct_and_close | send_back_and_close | withdraw

test "a request that was saved as reopened past a grading can be answered, closed or withdrawn"
    with scenarios {
  play_on_earlier_data(() => {
    (pia, di, ending) = (signed_in("pia"), signed_in("di"), each(Ending.all))
    match ending {
      :correct_and_close => { _ = pia.send(issuing(pia, 200, stitches: 92, request: 4)) }
      :send_back_and_close => pia.send(sending_back(pia, "It's graded", request: 4))
      :withdraw => di.send(withdrawing(di, "It's graded", request: 4))
    }

    if ending is not :withdraw {
      di.send(closing(di, as_seen(di, 4).value.current, 50.0, width: 37.0, request: 4))
    }

    request = di.send(Server.requests.one(4))
    expect request.status == if ending is :withdraw { :withdrawn } else { :closed }
    expect request.allowed.has(:reopen) == (ending is not :withdraw)
  })
}
