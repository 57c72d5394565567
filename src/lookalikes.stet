// The lookalike rule: a new name or reference is refused if a reader would take it for one that the
// fund has. Under a second spelling, a household's share would miss its advances, and a claim or an
// advance would count twice.

import unicode
import ./amounts { Name }
import ./refusals { Refusal }

// What's being named. Each is compared only with others of its kind.
pub type Subject = household | claim | advance

// A saved fund may be older than the rule, so whatever lookalikes it has are let in.
pub type Origin = entered | loaded

// An index of a map's names, which has the first one with each `lookalike_key`.
pub type Spellings { subject: Subject, first: Map<Text, Name> = Map() }

// A name that has passed the check, and isn't in the index yet.
pub type NewSpelling { key: Text, name: Name }

pub fn Spellings.new(subject: Subject) -> Spellings { Spellings { subject } }

// Returns none for a name that's known exactly. Adding a new one is a separate step, since its
// entry may still be refused for something else.
pub fn Spellings.check<T>(self, known: Map<Name, T>, name: Name, origin: Origin) -> NewSpelling?
    fails Refusal {
  proved require @is_index_of(known)
  claim succeeds == (origin is :loaded or is_unambiguous(known, name))
  claim if succeeds {
    if result is some(new) {
      not known.has(name) and new.name == name and new.key == lookalike_key(name)
    } else {
      known.has(name)
    }
  }

  if known.has(name) { return none }
  key = lookalike_key(name)
  if origin is :entered and @first.get(key) is some(existing) {
    fail match @subject {
      :household => Refusal.lookalike(existing)
      :claim => Refusal.lookalike_claim(existing)
      :advance => Refusal.lookalike_advance(existing)
    }
  }

  NewSpelling { key, name }
}

pub fn Spellings.add(edit self, take new: NewSpelling) {
  _ = @first.get_or_insert(take new.key, take new.name)
}

// Two names look alike if they have the same key. It ignores case, how an accent was typed,
// invisible characters, and the kind and number of spaces between words.
pub fn lookalike_key(name: Str) -> Text {
  // Most references are like this, and a large fund loads millions of them.
  if name.bytes.all(byte => byte is '!'..='~') { return name.lower_ascii() }

  // These go first, since one can hide among spaces, or between a letter and its accent.
  var visible = ""
  for c in name.chars {
    if not unicode.is_default_ignorable(c) { visible.push_char(c) }
  }

  unicode.name_key(unicode.words(visible).join(" "))
}

// The index has a key exactly when one of the names does, and gives such a name.
pub spec fn Spellings.is_index_of<T>(self, named: Map<Name, T>) -> Bool {
  (every name, _ in named { @first.has(lookalike_key(name)) })
    and every key, name in @first { named.has(name) and lookalike_key(name) == key }
}

// The name is exactly a known one, or else looks like none of them.
pub spec fn is_unambiguous<T>(known: Map<Name, T>, name: Name) -> Bool {
  known.has(name) or every other, _ in known { lookalike_key(other) != lookalike_key(name) }
}

pub spec fn adds_no_lookalike<T>(now: Map<Name, T>, before: Map<Name, T>) -> Bool {
  every name: Name, other: Name {
    if now.has(name) and not before.has(name) and now.has(other) and other != name {
      lookalike_key(name) != lookalike_key(other)
    }
  }
}
