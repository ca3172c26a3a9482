// Characters that show as nothing aren't writing, in a name, a panel's details or a reason.
// state.tests breaks the rules about them on purpose, and the rest of their tests are here.
import calls { Edit }
import test_tabs { css }
import text_search
import unicode
import extra/data_table { Query }
import server/scenarios { Reply }
import ../share/invisible
import ../share/panel_details { Details }
import ../share/spelling
import ./main { play }
import ./panels
import ./people
import ./requests
import ./search { Search }
import ./helpers/accounts { checker, invited, programmer, renaming, signed_in, taken }
import ./helpers/desks { Desk, desk_with_intended_sizes, desk_with_long_sleeve }
import ./helpers/page_calls {
  closing, for_size, grading_from, issuing, revising, sending_back, withdrawing,
}
import ./helpers/sleeves { add_sleeve, edit_details, sleeve, sleeve_counts }

const blanks: List<Text> = ["\u{fffc}", "\u{200e}", "\u{2800}", "\u{3164}", "\u{200b}"]

fn blank(field: Str) -> Text { "The {field} needs something that can be seen." }
fn reversed(field: Str) -> Text { "The {field} can't have a right-to-left override (U+202E)." }

// ## Names that only differ by them

test "an invisible character doesn't make a colleague's name a new one" with scenarios {
  play(() => {
    ((_, cy_id), di) = (invited("cy"), checker("di"))
    if each(false, true) {
      signed_in("admin").send(Server.people.set_disabled(cy_id, true))
    }

    for name in ["cy\u{fffc}", "cy\u{fff9}", "cy\u{2800}", "cy\u{1}", "C\u{200b}y"] {
      expect di.send(renaming(di, name)) fails e and e.message == taken
    }

    expect di.send(renaming(di, "\u{202e}yc\u{202c}")) fails e and e.message == reversed("name")
    for name in ["Zoë", "李"] { expect di.send(renaming(di, name)) == name }
  })
}

test "a space or an invisible character doesn't make a new size" with scenarios {
  play(() => {
    pia = programmer("pia")
    _ = add_sleeve(pia, sleeve("2XL"))
    twin = sleeve(each("2 XL", "2XL\u{200b}", "\u{200e}2XL"))
    expect add_sleeve(pia, twin) fails e
      and e.message == "There's already a panel called Aran · Sleeve · 2XL."
  })
}

test "an invisible character makes neither a second M, nor another style or yarn"
    with scenarios, test_tabs {
  play(() => {
    desk = desk_with_intended_sizes()
    expect add_sleeve(desk.pia, sleeve("M\u{fffc}")) fails e
      and e.message == "There's already a panel called Aran · Sleeve · M."

    pasted = Details { ..sleeve("XL"), style: "Aran\u{fffc}", yarn: "Lambswool\u{fffc}" }
    _ = add_sleeve(desk.pia, pasted, sleeve_counts(116, 236))
    expect desk.pia.open_tab("/requests/1/grade").texts(css(".size b")) == ["S", "L", "XL"]
    sheet = desk.sheet()
    expect desk.pia.send(grading_from(sheet, [for_size(sheet, "XL", 46.4, 62.0, 116, 248)])) == 1
  })
}

// Each of these shows as nothing at all, and can come with pasted text.
const unseen: List<Text> = [
  "\u{ad}",
  "\u{200b}",
  "\u{200d}",
  "\u{200e}",
  "\u{202c}",
  "\u{2060}",
  "\u{fe0f}",
  "\u{feff}",
]

const spaces: List<Text> = [" ", "\t", "\u{a0}", "\u{2009}", "\u{3000}"]

const guernsey = Details { style: "Guernsey", name: "Back", size: "2XL", yarn: "" }

// Returns each of the Details that putting `extra` somewhere in the style, name or size gives.
fn with_anywhere(extra: Str) -> List<Details> {
  var all = List<Details>()
  for field, label in [guernsey.style, guernsey.name, guernsey.size] {
    for at in 0..=label.size {
      changed: Text = "{label[..at]}{extra}{label[at..]}"
      all.push(match field {
        0 => Details { ..guernsey, style: changed }
        1 => Details { ..guernsey, name: changed }
        else => Details { ..guernsey, size: changed }
      })
    }
  }

  all
}

test "a panel's name only changes by a character that can be seen" {
  for details in (unseen + spaces).flat_map(extra => with_anywhere(extra)) {
    expect details.name_key() == guernsey.name_key()
  }

  for details in ["2", "x", "/", "+", "é", "袖"].flat_map(extra => with_anywhere(extra)) {
    expect details.name_key() != guernsey.name_key()
  }
}

// ## Searches

test "a size that was pasted with an invisible character is still found" with scenarios {
  play(() => {
    pia = programmer("pia")
    _ = add_sleeve(pia, Details { ..sleeve(), style: "Guernsey" })
    id = add_sleeve(pia, sleeve(each("M\u{200b}", "\u{200e}M")))
    expect pia.send(Server.panels.list(Query { search: "aran m" })).rows.map(it => it.id) == [id]
  })
}

test "a search goes by the characters that can be seen" {
  for details in unseen.flat_map(extra => with_anywhere(extra)) {
    expect Search(["guernsey", "back", "2xl"], [guernsey, details]).matches(details.title())
    expect not Search(["2xl"], [details]).matches(sleeve("12XL").title())
    expect Search([text_search.fold(details.size)], [guernsey]).matches(guernsey.title())
  }
}

// ## Text that has nothing else

// Some blanks don't fit a name's type, so they can only be sent from the page.
test "a person's name isn't only invisible characters" with scenarios, test_tabs {
  play(() => {
    (admin, name) = (signed_in("admin"), each(blanks))
    refusal = if name == "\u{200b}" {
      "Enter a name of up to 100 characters."
    } else {
      blank("name")
    }

    tab = admin.open_tab("/account")
    tab.type("Your name", name)
    tab.click("Change name")
    expect tab.is_visible(refusal)
    tab.visit("/people")
    tab.type("Their name", name)
    tab.type("Their email", "new@example.com")
    tab.click("Invite")
    expect tab.is_visible(refusal)
    expect admin.send(Server.people.list()).map(it => copy it.name) == ["Admin"]
  })
}

fn with_field(details: Details, field: Str, text: Str) -> Details {
  match field {
    "style" => Details { ..details, style: text }
    "name" => Details { ..details, name: text }
    "size" => Details { ..details, size: text }
    else => Details { ..details, yarn: text }
  }
}

test "a panel isn't given a blank style, name or size, nor any detail that's reversed"
    with scenarios {
  play(() => {
    desk = desk_with_intended_sizes()
    for field in ["style", "name", "size", "yarn"] {
      var refused: List<(Text, Text)> = [("\u{202e}LX\u{202c}", reversed(field))]
      if field != "yarn" { refused += blanks.map(text => (copy text, blank(field))) }
      for (text, message) in refused {
        added = with_field(sleeve("XL"), field, text)
        expect add_sleeve(desk.pia, added) fails e and e.message == message
        edited = Edit.of(sleeve("S"), with_field(sleeve("S"), field, text))
        expect desk.pia.send(Server.panels.update(desk.small, edited)) fails e
          and e.message == message
      }
    }

    // A yarn may be blank.
    for yarn in blanks {
      edit_details(desk.raj, desk.small, Details { ..sleeve("S"), yarn })
    }
  })
}

type Reason = comment | revise | send_back | withdraw | close

// Gives a desk whose request 1 is ready for a call that takes this reason.
fn desk_for(reason: Reason) -> Desk {
  desk = desk_with_long_sleeve()
  if reason is :close { _ = desk.pia.send(issuing(desk.pia, 200)) }
  desk
}

fn give(desk: Desk, reason: Reason, note: Str) -> Reply {
  Desk { pia, cy, medium, .. } = desk
  match reason {
    :comment => cy.post_call(Server.requests.comment(1, note))
    :revise => pia.post_call(revising(medium, 1, 200, note: note))
    :send_back => pia.post_call(sending_back(pia, note))
    :withdraw => cy.post_call(withdrawing(cy, note))
    :close => cy.post_call(closing(cy, 2, 62.5, note: note))
  }
}

test "a comment or a required reason isn't only invisible characters" with scenarios {
  play(() => {
    reason = each(Reason.all)
    desk = desk_for(reason)
    as_empty = give(desk, reason, "")
    expect as_empty.status() == 400
    for note in blanks { expect give(desk, reason, note).body == as_empty.body }
    expect give(desk, reason, "\u{200e}Agreed").status() == 200
  })
}

// ## Every character

// This takes README.md's list from Unicode's ranges, which the code doesn't use.
fn all_invisible() -> Set<Int> {
  var codes = Set.of([0xfffc, 0x2800])
  for property in ["White_Space", "Cc", "Cf", "Default_Ignorable_Code_Point"] {
    ranges = unicode.property_ranges(property) else panic("Unicode has that property")
    for range in ranges.chunks(2) {
      for code in range[0]..=range[1] { codes.add(code) }
    }
  }

  codes
}

test "the invisible characters are just the ones that README.md gives" {
  codes = all_invisible()
  for code in 0..=0x10ffff {
    if Char.of(code) is some(c) { expect invisible.is_invisible(c) == codes.has(code) }
  }
}

// The last has it between a letter and its accent.
test "no invisible character is writing, or makes a difference to a name, wherever it is" {
  for code in all_invisible() {
    c = Char(code)
    expect invisible.is_blank("{c} {c}") and not invisible.is_blank("{c}x")
    for name in ["{c}Zoë", "Z{c}oë", "Zoë{c}", "Zoe{c}\u{308}"] {
      expect spelling.key(name) == spelling.key("zoë")
    }
  }
}

test "no invisible character hides a size from a search" {
  for code in all_invisible() {
    pasted = sleeve("{Char(code)}M{Char(code)}")
    expect Search(["aran", "m"], [pasted, sleeve("M")]).matches(pasted.title())
    expect not Search(["m"], [pasted]).matches(sleeve("Medium").title())
  }
}
