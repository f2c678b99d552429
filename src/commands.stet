// The supplied table, which says what each command does with each convention.
import ./conventions { Convention, PerConvention }

// A command that has none of these neither cares about the convention nor passes it on.
pub data Roles {
  produces: Bool = false,   // Its output follows its own setting.
  preserves: Bool = false,  // Its output keeps what its input had.
  depends: Bool = false,    // It assumes that its input follows its own setting.
  // Its output may keep what its standard input had. Its other inputs are ignored.
  relays: Bool = false,
} where not (relays and (produces or preserves or depends))

pub data Row {
  line_number: Int,
  command: Text,
  // The row only applies if all of these are among the command's arguments.
  arguments: List<Text>,
  roles: PerConvention<Roles>,
  // The command's time zone is UTC, whatever its environment says.
  uses_utc: Bool = false,
}

pub data Table { rows: List<Row> }

// What the table says of a command line. Unless it's listed, it counts as an unknown command.
pub type Listing =
  | listed(Row)
  | doubtful(Row)  // It may match this row, or may not.
  | unlisted

pub type Problem =
  | odd_space(Char)
  | no_header
  | too_few_columns
  | path_as_command
  | role_as_argument(Text)
  | dash_as_last_argument
  | bad_role(Text)
  | relays_not_alone
  | utc_in_wrong_column
  | utc_without_role
  | hidden_by(line_number: Int)
  | doubted_by(line_number: Int)

pub data BadTable { line_number: Int, problem: Problem }

const header = "command order encoding timezone"
const letters = ascii_set_where(c => c.is_letter())
const shell_operators = ascii_set("|;&\n")

pub fn Problem.message(self) -> Text {
  match self {
    :odd_space(char) => "expected an ASCII space, but found U+{Int(char).hex(4).upper_ascii()}"
    :no_header => "expected the header \"{header}\""
    :too_few_columns => "expected a command, and its roles for order, encoding and timezone"
    :path_as_command => "expected a command's name, without its folder"
    :role_as_argument(word) => "expected three cells without spaces, but \"{word}\" is left over"
    :dash_as_last_argument => "expected three cells, but \"-\" is left over"
    :bad_role(word) => "expected produces, preserves, depends or a lone -, but found \"{word}\""
    :relays_not_alone => "expected relays to be alone in its cell"
    :utc_in_wrong_column => "expected utc only in the timezone column"
    :utc_without_role => "expected produces or depends in a cell with utc"
    :hidden_by(line_number) => "this row can never apply, since line {line_number} matches first"
    :doubted_by(line_number) => "this row can never apply, since line {line_number} may match first"
  }
}

pub fn parse(text: Str) -> Table {
  var commands = Table { rows: [] }, has_header = false
  for index, line in text.lines() {
    line_number = index + 1
    words = words_before_comment(line)
    if words.is_empty() { continue }
    if words.join("").chars.first_where(is_odd_space) is some(char) {
      fail BadTable { line_number, problem: :odd_space(char) }
    }

    if not has_header {
      if words.join(" ") != header { fail BadTable { line_number, problem: :no_header } }
      has_header = true
      continue
    }

    row = parse_row(line_number, words) catch problem { fail BadTable { line_number, problem } }
    match commands.look_up(row.command, row.arguments) {
      :listed(earlier) => fail BadTable { line_number, problem: :hidden_by(earlier.line_number) }
      :doubtful(earlier) => fail BadTable { line_number, problem: :doubted_by(earlier.line_number) }
      :unlisted => commands.rows.push(row)
    }
  }

  if not has_header { fail BadTable { line_number: 1, problem: :no_header } }
  commands
}

fn words_before_comment(line: Str) -> List<Text> {
  var words = List<Text>()
  for word in line.words() {
    if word.starts_with("#") { break }
    words.push(word)
  }

  words
}

// It looks like the gap between two words, but would be part of one.
fn is_odd_space(char: Char) -> Bool { char.is_space() and Int(char) > 127 }

fn parse_row(line_number: Int, words: [Text]) -> Row {
  if words.size < 4 { fail Problem.too_few_columns }
  if words[0].has('/') { fail Problem.path_as_command }
  first_role = words.size - 3
  arguments = words[1..first_role]

  // A space in a cell would leave a role among the arguments, and the row would never apply.
  if arguments.first_where(word => names_a_role(word)) is some(word) {
    fail Problem.role_as_argument(word)
  }

  // A fourth cell would leave the first one there, which may be a dash.
  if arguments.last() == "-" { fail Problem.dash_as_last_argument }

  roles = PerConvention {
    order: parse_roles(words[first_role], :order),
    encoding: parse_roles(words[first_role + 1], :encoding),
    timezone: parse_roles(words[first_role + 2], :timezone),
  }

  uses_utc = words[first_role + 2].split(',').has("utc")
  if uses_utc and not (roles.timezone.produces or roles.timezone.depends) {
    fail Problem.utc_without_role
  }

  Row { line_number, command: words[0], arguments, roles, uses_utc }
}

fn names_a_role(word: Str) -> Bool {
  word.split(',').any(part => part is "produces" | "preserves" | "depends" | "relays")
}

fn parse_roles(cell: Str, column: Convention) -> Roles {
  var roles = Roles {}
  if cell == "-" { return roles }
  if cell == "relays" { return Roles { relays: true } }
  for word in cell.split(',') {
    match word {
      "produces" => roles.produces = true
      "preserves" => roles.preserves = true
      "depends" => roles.depends = true
      "relays" => fail Problem.relays_not_alone
      "utc" => if column != :timezone { fail Problem.utc_in_wrong_column }
      else => fail Problem.bad_role(word)
    }
  }

  roles
}

// The README's rules for matching, byte by byte. They share nothing with the code that they check.
spec fn is_a_to_z(byte: u8) -> Bool { 'a' <= byte <= 'z' or 'A' <= byte <= 'Z' }

// As load.py is in /opt/job/load.py.
spec fn is_last_part(wanted: [u8], given: [u8]) -> Bool {
  start = given.size - wanted.size
  start > 0 and given[start - 1] == '/' and given[start..] == wanted and not wanted.has('/')
}

// As in `sort | ./load.py`, which may be a shell's command and no path at all.
spec fn has_operator(given: [u8]) -> Bool {
  any byte in given { byte is '|' | ';' | '&' | '\n' }
}

// As --check is in --check=quiet.
spec fn is_given_a_value(wanted: [u8], given: [u8]) -> Bool {
  2 < wanted.size < given.size
    and wanted[0] == '-'
    and wanted[1] == '-'
    and not wanted.has('=')
    and given[..wanted.size] == wanted
    and given[wanted.size] == '='
}

// As -m is at 1 in -mu, and at 2 in -um. Only letters come between it and the dash.
spec fn is_letter_at(wanted: [u8], given: [u8], at: Int) -> Bool {
  wanted.size == 2
    and wanted[0] == '-'
    and 1 <= at < given.size
    and given[0] == '-'
    and given[at] == wanted[1]
    and every i in 1..=at { is_a_to_z(given[i]) }
}

spec fn is_spelled(wanted: [u8], given: [u8]) -> Bool {
  given == wanted
    or (is_last_part(wanted, given) and not has_operator(given))
    or is_given_a_value(wanted, given)
    or is_letter_at(wanted, given, 1)
}

spec fn may_be_spelled(wanted: [u8], given: [u8]) -> Bool {
  is_spelled(wanted, given)
    or is_last_part(wanted, given)
    or any at in 2..given.size { is_letter_at(wanted, given, at) }
}

spec fn Row.applies(self, command: Str, arguments: [Text]) -> Bool {
  @command == command and every wanted in @arguments {
    any given in arguments { is_spelled(wanted.bytes, given.bytes) }
  }
}

spec fn Row.may_apply(self, command: Str, arguments: [Text]) -> Bool {
  @command == command and every wanted in @arguments {
    any given in arguments { may_be_spelled(wanted.bytes, given.bytes) }
  }
}

// The row may apply, and none above it can.
spec fn Table.comes_first(self, row: Row, command: Str, arguments: [Text]) -> Bool {
  row.may_apply(command, arguments) and any at in 0..@rows.size {
    @rows[at] == row and every above in 0..at { not @rows[above].may_apply(command, arguments) }
  }
}

// The first row that may match decides, so a doubt about it is never settled by a later one.
pub fn Table.look_up(self, command: Str, arguments: [Text]) -> Listing {
  claim match result {
    :listed(row) => @comes_first(row, command, arguments) and row.applies(command, arguments)
    :doubtful(row) => @comes_first(row, command, arguments) and not row.applies(command, arguments)
    :unlisted => every row in @rows { not row.may_apply(command, arguments) }
  }

  // So a command gets a row's roles just if it matches that row, and can't match any above it.
  claim (result is :listed(_)) == any at in 0..@rows.size {
    @rows[at].applies(command, arguments)
      and every above in 0..at { not @rows[above].may_apply(command, arguments) }
  }

  row = @rows.first_where(row => row.fits(command, arguments, may_match)) else return :unlisted
  if row.fits(command, arguments, matches) { :listed(row) } else { :doubtful(row) }
}

fn Row.fits(self, command: Str, arguments: [Text], rule: pure fn(Str, Str) -> Bool) -> Bool {
  @command == command and @arguments.all(wanted => arguments.any(given => rule(wanted, given)))
}

fn matches(wanted: Str, given: Str) -> Bool {
  claim result == is_spelled(wanted.bytes, given.bytes)

  given == wanted
    or (file_name(given) == wanted and given.bytes.find_in(shell_operators) is none)
    or (is_long_option(wanted) and given.cut('=').0 == wanted)
    or (is_letter_option(wanted) and given.starts_with(wanted))
}

// The m is an option in `sort -um` and a value in `sort -tm`, and the table can't tell which. Nor
// can it tell the path `R&D/load.py` from the command `sort|./load.py`.
fn may_match(wanted: Str, given: Str) -> Bool {
  claim result == may_be_spelled(wanted.bytes, given.bytes)

  matches(wanted, given)
    or file_name(given) == wanted
    or (is_letter_option(wanted) and letters_after_dash(given).has(wanted[1]))
}

fn is_long_option(word: Str) -> Bool { word.size > 2 and word.starts_with("--") }

fn is_letter_option(word: Str) -> Bool { word.size == 2 and word[0] == '-' and word[1].is_letter() }

// This is "uS" for -uS512m, and nothing for a word that has no dash or two.
fn letters_after_dash(word: Str) -> [u8] {
  rest = word.bytes.strip_prefix("-") else return []
  rest[..rest.skip(0, letters)]
}

pub fn Listing.row(self) -> read Row? {
  if self is :listed(row) { row } else { none }
}

pub fn Row.title(self) -> Text {
  var title = @command
  for word in @arguments { title.add(" {word}") }
  title
}

pub fn file_name(path: Str) -> Str {
  (before, after) = path.cut_last('/')
  after else before
}
