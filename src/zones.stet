// Works out a process's time zone as the C library does, from TZ, TZDIR and the zone files.
import zone { Zone }
import ./conventions { Choice, Meaning }
import ./environment { Environment }

const default_file = "/etc/localtime"
const default_folder = "/usr/share/zoneinfo"

// Two zones agree if their clocks read the same from the start of 1970 to the start of 2100.
const compared_until_seconds = 4_102_444_800

pub const utc: Meaning = offsets_of(Zone.new_utc())

// What a process finds at a path.
pub type Lookup = found(List<u8>) | missing | unreadable

pub fn time_zone(env: Environment, look_up: fn(Str) -> Lookup) -> Choice {
  value = env.get("TZ") else return Choice {
    meaning: meaning_of(default_file, look_up(default_file)),
    origin: "{default_file} (default)",
  }

  // Unlike an empty locale variable, an empty TZ isn't ignored. It means UTC.
  name = value.trim_prefix(":")
  if name.is_empty() { return Choice { meaning: utc, origin: "TZ={value} (UTC)" } }

  folder = env.non_empty("TZDIR") else default_folder
  file = if name.starts_with("/") { look_up(name) } else { look_up("{folder}/{name}") }
  Choice { meaning: meaning_of(name, file), origin: "TZ={value}" }
}

// A file by that name comes first. Only if there's none is the name read as a rule, such as JST-9.
fn meaning_of(name: Str, file: Lookup) -> Meaning {
  match file {
    :found(contents) => {
      if not contents.starts_with("TZif") { return :unknown }
      offsets_of(zone.parse_tzif(contents) else return :unknown)
    }
    :missing => {
      if name == default_file or name is "UTC" | "Etc/UTC" | "GMT" { return utc }
      offsets_of(zone.parse_posix(name) else return :opaque(name))
    }
    :unreadable => :unknown
  }
}

// Identifies a zone by each change in its offset from UTC, and not by its name or abbreviations.
fn offsets_of(rules: Zone) -> Meaning {
  var at = Moment.epoch(), offset = rules.offset_at(Moment.epoch()).seconds
  var key = "{offset}"
  while rules.next_change(at) is some(change) and change.seconds() < compared_until_seconds {
    next_offset = rules.offset_at(change).seconds
    if next_offset != offset { key.add(" {change.seconds()}:{next_offset}") }
    (at, offset) = (change, next_offset)
  }

  :exact(key)
}
