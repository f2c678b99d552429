test "variables are split at the first equals sign" {
  env = parse("A=b=c\0EMPTY=\0") else panic("it parses")
  expect env.get("A") == "b=c"
  expect env.get("EMPTY") == ""
  expect env.non_empty("EMPTY") is none
  expect env.get("B") is none
}

test "the first of two variables with one name counts" {
  expect parse("LANG=C\0LANG=de_DE\0")?.get("LANG") == "C"
}

test "a process may have no variables" { expect parse("")?.variables.size == 0 }

test "bytes that aren't UTF-8 don't hide the other variables" {
  expect parse(concat(["A=", [0xff], "\0TZ=UTC\0"]))?.get("TZ") == "UTC"
}

test "an environment that was overwritten isn't taken for an empty one" {
  expect parse(each("\0\0\0\0", "worker process\0\0", "A=b\0   ", "A=b")) is none
}
