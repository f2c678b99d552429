const sample = """
  # The header comes first.
  command          order             encoding   timezone

  sort -m          depends,produces  preserves  preserves  # It merges sorted files.
  sort             produces          preserves  preserves
  python3 load.py  -                 depends    depends
  """

fn title_for(command: Str, arguments: [Text]) -> Text? {
  parse(sample).look_up(command, arguments).row()?.title()
}

test "a row has roles for each convention" {
  expect parse(sample).rows[0] == Row {
    line_number: 4,
    command: "sort",
    arguments: ["-m"],
    roles: PerConvention {
      order: Roles { depends: true, produces: true },
      encoding: Roles { preserves: true },
      timezone: Roles { preserves: true },
    },
  }

  expect parse(sample).rows[2].roles.order == Roles {}
}

test "the first row whose arguments are all there applies" {
  expect title_for("sort", ["a", "-m", "b"]) == "sort -m"
  expect title_for("sort", ["a"]) == "sort"
  expect title_for("python3", ["-u", "/opt/job/load.py"]) == "python3 load.py"
}

test "a command with no row that applies is unknown" {
  expect title_for("python3", ["unload.py"]) is none
  expect title_for(each("sor", "sorted", "Sort", ""), []) is none
}

// Looks up a command in a table that has a row with the `wanted` arguments, and then one with none.
fn fit_of(wanted: Str, given: Str) -> Str {
  known = parse("{header}\nx {wanted} - - -\nx - - -")
  match known.look_up("x", given.words().map(word => Text(word))) {
    :listed(row) => if row.line_number == 2 { "yes" } else { "no" }
    :doubtful(row) => if row.line_number == 2 { "maybe" } else { "wrong row" }
    :unlisted => "unlisted"
  }
}

test "a long option also matches with a value" {
  expect fit_of("--check", each("--check", "--check=quiet", "--check=", "--check=a=b")) == "yes"
  expect fit_of("--check", each("--checked", "--che", "-check", "--x=--check", "-c")) == "no"
  expect fit_of("--define=a", "--define=a=b") == "no"
  expect fit_of("--", "--=a") == "no"
  expect fit_of("key", "key=a") == "no"
}

test "a one-letter option also matches a word that begins with it" {
  expect fit_of("-m", each("-m", "-mu", "-m-", "-m5", "-m/tmp/x", "-mé", "-um -m")) == "yes"
  expect fit_of("-m", each("-M", "m", "um", "--m", "--um", "/tmp/-mu", "-", "-u m")) == "no"
}

test "a letter that comes after other letters may be an option" {
  expect fit_of("-m", each("-um", "-tm", "-uRmk1", "-um-", "-umS1m")) == "maybe"
  expect fit_of("-m", each("-S512m", "-uS5m", "-T/tmp", "-t,m", "-u-m", "-1m", "-ém")) == "no"
}

test "a name at the end of what may be a shell's command only may match" {
  expect fit_of("load.py", "a{each("|", ";", "&", "&&")}./load.py") == "maybe"
  expect parse(sample).look_up("python3", ["a\n./load.py"]) is :doubtful(_)
  expect title_for("python3", ["/opt/my job/load.py"]) == "python3 load.py"
  expect fit_of("/R&D/load.py", "/R&D/load.py") == "yes"
}

test "a row's word that's no long or one-letter option is matched whole" {
  expect fit_of("-um", "-um") == "yes"
  expect fit_of("-um", each("-umr", "-rum", "-mu", "-u -m")) == "no"
  expect fit_of("-1", each("-12", "-n1")) == "no"
}

test "a row is only in doubt if all of its arguments may be there" {
  expect fit_of("-m -u", "-mr -ur") == "yes"
  expect fit_of("-m -u", each("-mu", "-rum")) == "maybe"
  expect fit_of("-m -u", "-rm") == "no"
}

test "a doubt is settled by a row above, and never by one below" {
  known = parse("{header}\nsort -um - - -\nsort -m - - -\nsort -c - - -")
  expect known.look_up("sort", ["-um"]) == :listed(known.rows[0])
  expect known.look_up("sort", [each("-cm", "-rum")]) == :doubtful(known.rows[1])
}

test "the header is required" {
  expect parse(each("", "sort produces - -", "command encoding order timezone")) fails BadTable {
    line_number: 1,
    problem: :no_header,
  }
}

test "a mistake in a row is refused, with its line" {
  expect parse("{header}\nsort produces -") fails BadTable {
    line_number: 2,
    problem: :too_few_columns,
  }

  expect parse("{header}\n/bin/sort produces - -") fails BadTable {
    line_number: 2,
    problem: :path_as_command,
  }

  expect parse(
    "{header}\n\nsort {each("produce", "depends,", "-,depends", "-m")} - -"
  ) fails BadTable { line_number: 3, problem: :bad_role(_) }
}

test "a space in a cell doesn't turn its first role into an argument" {
  expect parse("{header}\nsort -m depends, produces - -") fails BadTable {
    line_number: 2,
    problem: :role_as_argument("depends,"),
  }
}

type Role = produces | preserves | depends

table Separator | text: Str {
  comma         | ","
  space_after   | ", "
  space_before  | " ,"
  spaces_around | " , "
  space         | " "
}

type LaterRoles = List<(Separator, Role)> where it.size <= 2
data Cell { first: Role, later: LaterRoles }

test "however its cells are spaced, a row is refused or applies to its command" (cells: [Cell; 3]) {
  written = cells.map(cell => {
    Text(cell.first.name)
      + cell.later.map(((between, role)) => "{between.text}{role.name}").join("")
  })

  known = parse("{header}\nsort -m {written.join(" ")}") catch _ {
    expect written.any(cell => cell.has(' '))
    return
  }

  expect known.look_up("sort", ["-m"]) is :listed(_)
}

table PlainCell | text: Str {
  dash          | "-"
  one_role      | "depends"
  two_roles     | "depends,produces"
  relays        | "relays"
}

type PlainCells = List<PlainCell> where it.size <= 6

test "a row loads just if it has three cells" (cells: PlainCells) {
  command = each("sort", "sort -c", "sort - ref")
  row = "{command} {cells.map(cell => Text(cell.text)).join(" ")}"
  known = parse("{header}\n{row}") catch e {
    expect cells.size != 3 and e.line_number == 2
    return
  }

  expect cells.size == 3 and known.rows[0].title() == command
}

// Unicode's White_Space characters that aren't ASCII.
const other_spaces = "\u{85}\u{a0}\u{1680}\u{2000}\u{2001}\u{2002}\u{2003}\u{2004}\u{2005}\u{2006}"
  + "\u{2007}\u{2008}\u{2009}\u{200a}\u{2028}\u{2029}\u{202f}\u{205f}\u{3000}"

test "a space that isn't ASCII is refused anywhere but in a comment, where it changes nothing" {
  text = "# a\n{header} # b\n\nsort -m a#b depends - - # c\n"
  for space in other_spaces.chars {
    for at in 0..=text.size {
      lines = text[..at].split('\n').list()
      is_in_comment = " {lines[lines.size - 1]}".contains(" #")
      known = parse("{text[..at]}{space}{text[at..]}") catch e {
        expect not is_in_comment and e.line_number == lines.size
        expect e.problem.message().starts_with("expected an ASCII space")
        continue
      }

      expect is_in_comment and known == parse(text)
    }
  }
}

test "a row may have any character outside ASCII that isn't a space" (char: Char) {
  if Int(char) < 128 or other_spaces.contains("{char}") { return }
  expect parse("{header}\nx{char} {char} - - -").look_up("x{char}", ["{char}"]) is :listed(_)
}

test "relays stands alone in its cell" {
  expect parse("{header}\nsh relays - -").rows[0].roles.order == Roles { relays: true }
  expect parse("{header}\nsh {each("relays,depends", "produces,relays")} - -") fails BadTable {
    line_number: 2,
    problem: :relays_not_alone,
  }
}

test "utc goes in a timezone cell that produces or depends" {
  cell = each("produces,utc", "utc,produces", "utc,preserves,produces", "depends,utc")
  row = parse("{header}\ndate - - {cell}").rows[0]
  expect row.uses_utc
  expect row.roles.timezone.produces == cell.contains("produces")
  expect not parse("{header}\nreport --zone utc - - produces").rows[0].uses_utc
}

test "utc is refused in any cell but a timezone one that produces or depends" {
  expect parse(
    "{header}\ndate {each("produces,utc -", "- produces,utc")} produces"
  ) fails BadTable { line_number: 2, problem: :utc_in_wrong_column }

  expect parse("{header}\ndate - produces {each("preserves,utc", "utc")}") fails BadTable {
    line_number: 2,
    problem: :utc_without_role,
  }

  expect parse("{header}\nsh - - relays,utc") fails BadTable { problem: :relays_not_alone, .. }
}

test "a row that an earlier one hides is refused" {
  expect parse(
    "{header}\nsort produces - -\n{each("sort", "sort -m")} depends - -"
  ) fails BadTable { line_number: 3, problem: :hidden_by(2) }
}

test "a row that only spells an earlier row's option in another way is refused" {
  rows = "{header}\nsort -m - - -\nsort --check - - -"
  expect parse("{rows}\nsort -mu - - -") fails BadTable { line_number: 4, problem: :hidden_by(2) }
  expect parse("{rows}\nsort --check=quiet - - -") fails BadTable {
    line_number: 4,
    problem: :hidden_by(3),
  }

  expect parse("{rows}\nsort -um - - -") fails BadTable { line_number: 4, problem: :doubted_by(2) }
}

test "any text is parsed or refused" (text: Text) {
  _ = parse("{header}\n{text}") catch e {
    expect e.line_number >= 2
    return
  }
}
