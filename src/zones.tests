import tzdata
import ./conventions { agreement }
import ./sample_jobs { env_of }

fn zone_file(name: Str) -> Lookup { :found(tzdata.tzif(name) else return :missing) }

// A machine in Tokyo, with a second folder of zones in which Home is Berlin.
fn machine(path: Str) -> Lookup {
  if path.strip_prefix("/usr/share/zoneinfo/") is some(name) { return zone_file(name) }
  match path {
    "/etc/localtime" => zone_file("Asia/Tokyo")
    "/opt/zones/Home" => zone_file("Europe/Berlin")
    "/damaged" => :found(copy "TZif2".bytes)
    "/text" => :found(copy "UTC0".bytes)
    "/secret" => :unreadable
    else => :missing
  }
}

fn tz(value: Str) -> Meaning { time_zone(env_of([("TZ", value)]), machine).meaning }

test "without TZ, the zone is the machine's" {
  expect time_zone(env_of([]), machine)
    == Choice { meaning: tz("Asia/Tokyo"), origin: "/etc/localtime (default)" }
  expect time_zone(env_of([]), _ => :missing).meaning == tz("UTC")
  expect time_zone(env_of([]), _ => :unreadable).meaning == :unknown
}

test "an empty TZ is UTC, and not the machine's zone" {
  expect agreement(tz(each("", ":")), tz("UTC")) == :same
}

test "spellings of one zone agree" {
  expect agreement(tz("UTC"), tz(each("Etc/UTC", ":UTC", "UTC0", "GMT", "<+00>0"))) == :same
  expect agreement(tz("Asia/Tokyo"), tz(each("JST-9", "Japan", ":/etc/localtime"))) == :same
}

test "zones differ if their clocks do at any time since 1970" {
  expect agreement(tz("UTC"), tz(each("Europe/London", "Asia/Tokyo", "UTC+1"))) == :different
  expect agreement(tz("Europe/Berlin"), tz(each("CET-1", "Europe/Paris"))) == :different
}

test "TZDIR says where names are looked up" {
  env = env_of([("TZ", "Home"), ("TZDIR", "/opt/zones")])
  expect time_zone(env, machine).meaning == tz("Europe/Berlin")
  expect time_zone(env_of([("TZ", "Japan"), ("TZDIR", "")]), machine).meaning == tz("JST-9")
}

test "UTC needs no file" {
  expect time_zone(env_of([("TZ", "UTC")]), _ => :missing).meaning == tz("UTC0")
}

test "a zone that can't be worked out isn't assumed to be UTC" {
  expect agreement(tz(each("Europe/Berln", "/damaged", "/text", "/secret")), tz("UTC")) == :unsure
}
