const sample = """
  # The header comes first.
  command          order             encoding   timezone

  sort -m          depends,produces  preserves  preserves  # It merges sorted files.
  sort             produces          preserves  preserves
  python3 load.py  -                 depends    depends
  """

fn title_for(command: Str, arguments: [Text]) -> Text? {
  parse(sample).row_for(command, arguments)?.title()
}

test "a row has roles for each convention" {
  expect parse(sample).rows[0] == Row {
    line_number: 4,
    command: "sort",
    arguments: ["-m"],
    roles: PerConvention {
      order: Roles { depends: true, produces: true },
      encoding: Roles { preserves: true },
      timezone: Roles { preserves: true },
    },
  }

  expect parse(sample).rows[2].roles.order == Roles {}
}

test "the first row whose arguments are all there applies" {
  expect title_for("sort", ["a", "-m", "b"]) == "sort -m"
  expect title_for("sort", ["a"]) == "sort"
  expect title_for("python3", ["-u", "/opt/job/load.py"]) == "python3 load.py"
}

test "a command with no row that applies is unknown" {
  expect title_for("python3", ["unload.py"]) is none
  expect title_for(each("sor", "sorted", "Sort", ""), []) is none
}

test "the header is required" {
  expect parse(each("", "sort produces - -", "command encoding order timezone")) fails BadTable {
    line_number: 1,
    problem: :no_header,
  }
}

test "a mistake in a row is refused, with its line" {
  expect parse("{header}\nsort produces -") fails BadTable {
    line_number: 2,
    problem: :too_few_columns,
  }

  expect parse("{header}\n/bin/sort produces - -") fails BadTable {
    line_number: 2,
    problem: :path_as_command,
  }

  expect parse(
    "{header}\n\nsort {each("produce", "depends,", "-,depends", "-m")} - -"
  ) fails BadTable { line_number: 3, problem: :bad_role(_) }
}

test "relays stands alone in its cell" {
  expect parse("{header}\nsh relays - -").rows[0].roles.order == Roles { relays: true }
  expect parse("{header}\nsh {each("relays,depends", "produces,relays")} - -") fails BadTable {
    line_number: 2,
    problem: :relays_not_alone,
  }
}

test "a row that an earlier one hides is refused" {
  expect parse(
    "{header}\nsort produces - -\n{each("sort", "sort -m")} depends - -"
  ) fails BadTable { line_number: 3, problem: :hidden_by(2) }
}

test "any text is parsed or refused" (text: Text) {
  _ = parse("{header}\n{text}") catch e {
    expect e.line_number >= 2
    return
  }
}
