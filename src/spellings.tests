// Writes command lines in the ways that getopt accepts, and looks them up in the supplied table.
// The spelling of a command line must never change the roles that it's given.
import ./commands { Roles }
import ./conventions { PerConvention }
import ./sample_jobs { supplied_table }

// The options that the table lists, and some that it doesn't. Some of the values have the letters
// of listed options in them.
table Option | command: Str | letter: Str | long: Str           | value: Str {
  merge      | "sort"       | "m"         | "--merge"           | ""
  check      | "sort"       | "c"         | "--check"           | ""
  quiet      | "sort"       | "C"         | "--check=quiet"     | ""
  unique_key | "sort"       | "u"         | "--unique"          | ""
  separator  | "sort"       | "t"         | "--field-separator" | "m"
  buffer     | "sort"       | "S"         | "--buffer-size"     | "512m"
  file       | "date"       | "f"         | "--file"            | "-"
  utc        | "date"       | "u"         | "--utc"             | ""
  universal  | "date"       | "u"         | "--universal"       | ""
  reference  | "date"       | "r"         | "--reference"       | "./file"
  chars      | "wc"         | "m"         | "--chars"           | ""
  lines      | "wc"         | "l"         | "--lines"           | ""
  words      | "wc"         | "w"         | "--words"           | ""
}

type Spelling =
  | short           // -f -
  | short_attached  // -f-
  | long            // --file -
  | long_attached   // --file=-
  | bundled         // -uf-, if it follows a short option that has no value

type Options = List<(Option, Spelling)> where it.size <= 8

fn words_of(options: [(Option, Spelling)]) -> List<Text> {
  var words = List<Text>(), can_bundle = false
  for (option, spelling) in options {
    has_value = not option.value.is_empty()
    match spelling {
      :bundled if can_bundle => words[words.size - 1] += "{option.letter}{option.value}"
      :bundled | :short_attached => words.push("-{option.letter}{option.value}")
      :long_attached if has_value => words.push("{option.long}={option.value}")
      :long_attached | :long => words.push(option.long)
      :short => words.push("-{option.letter}")
    }

    if has_value and spelling is :short | :long { words.push(option.value) }
    can_bundle = not has_value and spelling is not :long | :long_attached
  }

  words
}

// The roles, and whether it uses UTC. It's none if the command counts as unknown.
fn roles_for(command: Str, options: [(Option, Spelling)]) -> (PerConvention<Roles>, Bool)? {
  :listed(row) = supplied_table().look_up(command, words_of(options)) else return none
  (row.roles, row.uses_utc)
}

test "a command gets the roles of its plainest spelling, or else is unknown" (drawn: Options) {
  for command in ["sort", "date", "wc"] {
    options = drawn.filter(((option, _)) => option.command == command)
    plainest = roles_for(command, options.map(((option, _)) => (option, Spelling.short)))
    roles = roles_for(command, options)
    is_ambiguous = options.any(((option, spelling)) => {
      spelling == :bundled or (option, spelling) == (:separator, :short_attached)
    })

    // The table has no row for a wc without options.
    expect (plainest is none) == (command == "wc" and options.is_empty())
    expect roles == plainest or (is_ambiguous and roles is none)
    if roles is some((_, uses_utc)) {
      expect uses_utc == options.any(((option, _)) => option is :utc | :universal)
    }
  }
}
