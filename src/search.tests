import ./helpers/sleeves { sleeve }

// Each of these shows as nothing at all, and can come with pasted text.
const unseen: List<Text> = [
  "\u{ad}",
  "\u{200b}",
  "\u{200d}",
  "\u{200e}",
  "\u{202c}",
  "\u{2060}",
  "\u{fe0f}",
  "\u{feff}",
]

const spaces: List<Text> = [" ", "\t", "\u{a0}", "\u{2009}", "\u{3000}"]

const guernsey = Details { style: "Guernsey", name: "Back", size: "2XL", yarn: "" }

// Returns each of the Details that putting `extra` somewhere in the style, name or size gives.
fn with_anywhere(extra: Str) -> List<Details> {
  var all = List<Details>()
  for field, label in [guernsey.style, guernsey.name, guernsey.size] {
    for at in 0..=label.size {
      changed: Text = "{label[..at]}{extra}{label[at..]}"
      all.push(match field {
        0 => Details { ..guernsey, style: changed }
        1 => Details { ..guernsey, name: changed }
        else => Details { ..guernsey, size: changed }
      })
    }
  }

  all
}

test "a panel's name only changes by a character that can be seen" {
  for details in (unseen + spaces).flat_map(extra => with_anywhere(extra)) {
    expect details.name_key() == guernsey.name_key()
  }

  for details in ["2", "x", "/", "+", "é", "袖"].flat_map(extra => with_anywhere(extra)) {
    expect details.name_key() != guernsey.name_key()
  }
}

test "a search goes by the characters that can be seen" {
  for details in unseen.flat_map(extra => with_anywhere(extra)) {
    expect Search(["guernsey", "back", "2xl"], [guernsey, details]).matches(details.title())
    expect not Search(["2xl"], [details]).matches(sleeve("12XL").title())
    expect Search([text_search.fold(details.size)], [guernsey]).matches(guernsey.title())
  }
}
