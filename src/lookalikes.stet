// Spots a label that's another one typed a little differently. Pieces only match if their labels
// are identical, so such a slip would have copies opened while spares lay unused.
import unicode
import ./pieces { Label }

// A label is only compared with those in the same role. Each piece has its own designs.
pub type Role = backs | piece | design(piece: Text)

pub data Spelling { role: Role, text: Text }

pub data Lookalike { typed: Spelling, other: Spelling, is_other_stored: Bool }

// This looks like a space, though Unicode doesn't call it one.
const braille_blank: Char = '\u{2800}'

fn is_invisible(char: Char) -> Bool {
  unicode.is_default_ignorable(char) or (unicode.category(char) == :control and not char.is_space())
}

// What's left without case, invisible characters, and how accents and spaces were typed.
fn look_of(text: Str) -> Text {
  // The invisible ones go first, since one can be between two spaces, or a letter and its accent.
  var visible = ""
  for char in text.chars {
    if not is_invisible(char) {
      visible.push_char(if char == braille_blank { ' ' } else { char })
    }
  }

  unicode.name_key(unicode.words(visible).join(" "))
}

fn Spelling.look(self) -> (Role, Text) { (@role, look_of(@text)) }

spec fn looks_like(a: Spelling, b: Spelling) -> Bool { a != b and a.look() == b.look() }

// Each of `new` is stored already, or looks like nothing else that can be entered.
pub spec fn brings_no_lookalike(new: [Spelling], stored: [Spelling]) -> Bool {
  every typed in new {
    if not stored.has(typed) {
      (every other in stored { Label.of(other.text) is none or not looks_like(typed, other) })
        and (every other in new { not looks_like(typed, other) })
    }
  }
}

// Finds one of a new run's spellings that no run has yet, and that looks like a stored one or like
// another of its own. A stored label that can't be entered any more doesn't count.
pub fn find(new: [Spelling], stored: [Spelling]) -> Lookalike? {
  claim if result is none { brings_no_lookalike(new, stored) }

  // What's refused is a new spelling, and the other one can be entered in its place.
  claim if result is some(found) {
    new.has(found.typed)
      and not stored.has(found.typed)
      and looks_like(found.typed, found.other)
      and if found.is_other_stored {
        stored.has(found.other) and Label.of(found.other.text) is not none
      } else {
        new.has(found.other)
      }
  }

  known = Set.of(stored)
  var unknown = Map<(Role, Text), Spelling>()
  for at, typed in new {
    invariant every look, each in unknown {
      each.look() == look and new.has(each) and not stored.has(each)
    }

    invariant every each in new[..at] { stored.has(each) or unknown.has(each.look()) }

    if not known.has(typed) { unknown[typed.look()] = typed }
  }

  for at, other in stored {
    invariant every each in stored[..at] {
      Label.of(each.text) is none or not unknown.has(each.look())
    }

    if Label.of(other.text) is not none and unknown.get(other.look()) is some(typed) {
      return Lookalike { typed, other, is_other_stored: true }
    }
  }

  for other in new {
    if unknown.get(other.look()) is some(typed) and typed != other {
      return Lookalike { typed, other, is_other_stored: false }
    }
  }

  none
}

// Picks out the stored spellings that `find` needs for a new run.
pub type Sieve { roles: Set<Role>, looks: Set<(Role, Text)> }

pub fn Sieve.new(new: [Spelling]) -> Sieve {
  Sieve { roles: Set.of(new.map(each => each.role)), looks: Set.of(new.map(each => each.look())) }
}

// The role is tested first, since a look is slow to work out.
pub fn Sieve.keeps(self, stored: Spelling) -> Bool {
  @roles.has(stored.role) and @looks.has(stored.look())
}

pub proof fn a_sieve_keeps_the_same_and_the_alike(new: [Spelling], at: Size, stored: Spelling) {
  require at < new.size
  claim if new[at] == stored or looks_like(new[at], stored) { Sieve(new).keeps(stored) }
}

test "case, accents, invisible characters and spaces are ignored together" {
  expect look_of("\u{2060} CAFE\u{34f}\u{301} \u{200b}\tNoir\u{fe0f}") == look_of("caf\u{e9} noir")
  expect look_of("E\u{302}\u{323}") == look_of("\u{1ec7}")
  expect look_of("ΔΡΆΚΟΣ") == look_of("δράκος") and look_of("WEISS") == look_of("weiß")
}

test "other differences count" {
  labels = [
    "cafe 2",
    "caf\u{e9} 2",
    "cafe2",
    "cafe-2",
    "cafe \u{b2}",
    "\u{ff43}afe 2",
    "c\u{430}fe 2",
  ]
  expect Set.of(labels.map(label => look_of(label))).size == labels.size
  expect look_of("dark\u{200b}blue") != look_of("dark blue")
}

test "each character there is counts as a space, as nothing, or as a difference" {
  set_time_limit(5m)
  for code in 0..=0x10ffff {
    char = Char.of(u32(code)) else continue
    look = look_of("1{char}2")
    if char.is_space() or code == 0x2800 {
      expect (code, look) == (code, "1 2")
    } else if code is 0..=0x1f | 0x7f..=0x9f or unicode.is_default_ignorable(char) {
      expect (code, look) == (code, "12")
    } else {
      expect look != "1 2" and look != "12"
    }
  }
}
