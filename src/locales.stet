// Works out a process's sort order and text encoding from its locale variables.
import ./conventions { Choice, Meaning }
import ./environment { Environment }

// A locale's name, and the variable that chose it, if any did.
data Locale { name: Text, variable: Text? }

pub fn sort_order(env: Environment) -> Choice {
  claim every name: Text {
    if is_in_force(name, env, "LC_COLLATE") { result.meaning == order_of(name) }
  }

  locale = locale_for(env, "LC_COLLATE")
  Choice { meaning: order_of(locale.name), origin: locale.origin() }
}

pub fn text_encoding(env: Environment) -> Choice {
  claim every name: Text {
    if is_in_force(name, env, "LC_CTYPE") { result.meaning == encoding_of(name) }
  }

  locale = locale_for(env, "LC_CTYPE")
  Choice { meaning: encoding_of(locale.name), origin: locale.origin() }
}

spec fn is_set(env: Environment, variable: Str) -> Bool {
  env.variables.get(variable) is some(value) and value.size > 0
}

// The name that POSIX gives precedence to.
spec fn is_in_force(name: Text, env: Environment, category: Str) -> Bool {
  if is_set(env, "LC_ALL") {
    env.variables.get("LC_ALL") == name
  } else if is_set(env, category) {
    env.variables.get(category) == name
  } else if is_set(env, "LANG") {
    env.variables.get("LANG") == name
  } else {
    name == "C"
  }
}

fn locale_for(env: Environment, category: Str) -> Locale {
  claim is_in_force(result.name, env, category)
  claim not result.name.is_empty()

  set_by(env, "LC_ALL")
    else set_by(env, category)
    else set_by(env, "LANG")
    else Locale { name: "C", variable: none }
}

fn set_by(env: Environment, variable: Str) -> Locale? {
  Locale { name: try env.non_empty(variable), variable }
}

fn Locale.origin(self) -> Text {
  if @variable is some(variable) { "{variable}={@name}" } else { "{@name} (default)" }
}

// The parts of a name of the form language[_TERRITORY][.codeset][@modifier].
data NameParts { language: Str, codeset: Str, modifier: Str }

// Returns none for a path to a locale's files, which says nothing of what's in them.
fn parts_of(name: Str) -> NameParts? {
  if name.has('/') { return none }
  (rest, modifier) = name.cut('@')
  (language, codeset) = rest.cut('.')
  NameParts { language, codeset: codeset else "", modifier: modifier else "" }
}

fn NameParts.is_c(self) -> Bool { @language is "C" | "POSIX" }

// C.UTF-8 sorts by code point, which for UTF-8 is the order of the bytes, as in C. Any other locale
// sorts letters, and its codeset says which letters the bytes are.
fn order_of(name: Str) -> Meaning {
  parts = parts_of(name) else return :opaque(name)
  if parts.is_c() { return :exact("C") }
  modifier = if parts.modifier is "" | "euro" { "" } else { "@{parts.modifier}" }

  // A default codeset isn't known, so it goes by its locale's name.
  codeset = if parts.codeset.is_empty() { Text(name) } else { canonical_codeset(parts.codeset) }
  :collation("{parts.language}{modifier}", codeset)
}

fn encoding_of(name: Str) -> Meaning {
  parts = parts_of(name) else return :opaque(name)
  if not parts.codeset.is_empty() { return :exact(canonical_codeset(parts.codeset)) }

  // Any other locale has a default codeset, which its name doesn't give.
  if parts.is_c() { :exact("ascii") } else { :opaque(name) }
}

// Ignores case and punctuation, as the C library does, and knows the common aliases.
fn canonical_codeset(codeset: Str) -> Text {
  var key = ""
  for char in codeset.lower_ascii().chars {
    if char is 'a'..='z' | '0'..='9' { key.push_char(char) }
  }

  match key {
    "usascii" | "ansix341968" => "ascii"
    "latin1" | "88591" => "iso88591"
    "latin9" | "885915" => "iso885915"
    else => key
  }
}
