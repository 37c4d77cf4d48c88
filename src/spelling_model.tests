// A plain model of which runs are refused for a label that looks like another. It knows what the
// typist meant by each label, so it compares no text, and shares nothing with the server.

// Some of these are nearly the same, but not in a way that counts.
pub table Meant | lower: Str       | upper: Str {
  plain         | "cafe noir"      | "CAFE NOIR"
  accented      | "caf\u{e9} noir" | "CAF\u{c9} NOIR"
  joined        | "caf\u{e9}noir"  | "CAF\u{c9}NOIR"
}

pub type Slip =
  | capitals
  | one_capital
  | accent_apart
  | two_spaces
  | no_break_space
  | wide_space
  | braille_blank
  | next_line
  | invisible_inside
  | invisible_first
  | invisible_last
  | control_inside

// Only an older build could store a label that `ends_in_space`.
pub data Typed { meant: Meant, slips: List<Slip>, ends_in_space: Bool }

pub fn Typed.text(self) -> Text {
  var text: Text = @meant.lower
  for slip in Slip.all.filter(each => @slips.has(each)) {
    text = match slip {
      :capitals => @meant.upper
      :one_capital => text.replace("c", "C")
      :accent_apart => text.replace("\u{e9}", "e\u{301}").replace("\u{c9}", "E\u{301}")
      :two_spaces => text.replace(" ", "  ")
      :no_break_space => text.replace(" ", "\u{a0}")
      :wide_space => text.replace(" ", "\u{3000}")
      :braille_blank => text.replace(" ", "\u{2800}")
      :next_line => text.replace(" ", "\u{85}")
      :invisible_inside => text.char_list().map(c => "{c}").join("\u{ad}")
      :invisible_first => "\u{feff} {text}"
      :invisible_last => "{text} \u{200b}"
      :control_inside => text.char_list().map(c => "{c}").join("\u{1f}")
    }
  }

  if @ends_in_space { "{text}\u{a0}" } else { text }
}

pub data TypedCard { name: Typed, design: Typed }
pub data TypedRun { backs: Typed, cards: List<TypedCard> }

pub fn TypedRun.lists_a_card_twice(self) -> Bool {
  @cards.any(card => @cards.count(other => other.name.text() == card.name.text()) > 1)
}

// `what` is the word for the label in a refusal.
pub data Clash { what: Text, typed: Text, other: Text }

// A run is refused if it has any of these.
pub fn TypedRun.clashes(self, stored: [TypedRun]) -> List<Clash> {
  cards = stored.flat_map(run => run.cards)
  (names, own_names) = (cards.map(card => card.name), @cards.map(card => card.name))
  var found = @backs.clashes("backs", stored.map(run => run.backs))
  for card in @cards {
    namesakes = cards.filter(other => other.name.text() == card.name.text())
    found += card.name.clashes("piece", names, beside: own_names)
    found += card.design.clashes("design", namesakes.map(other => other.design))
  }

  found
}

fn Typed.clashes(self, what: Str, stored: [Typed], beside: [Typed] = []) -> List<Clash> {
  if stored.any(other => other.text() == @text()) { return [] }
  (stored + beside)
    .filter(other => other.meant == @meant and other.text() != @text() and not other.ends_in_space)
    .map(other => Clash { what, typed: @text(), other: other.text() })
}
