// Tests of processes that have put a title in their name.
import server/scenarios { run_command }
import ./fake_proc { put, stat_line }
import ./scenes { with_job }

test "a process that can't be read doesn't show its title" with scenarios {
  with_job("", "", () => {
    put(501, "stat", stat_line(501, "worker --key=ab", 500))
    result = run_command("-t table 500")
    expect result.exit_code == 3
    expect result.stdout.contains("\n  worker[501] can't be read: ")
    expect not result.stdout.contains("--key")
  })
}

// What a title may be made of. The sample table has rows for cat and wc.
table Piece | text: Str {
  cat       | "cat"
  wc        | "wc"
  folder    | "/bin/"
  key       | "--key=é"
  paren     | ")"
}

table Blank       | text: Str {
  space           | " "
  tab             | "\t"
  line_feed       | "\n"
  carriage_return | "\r"
}

type Word = List<Piece> where it.size <= 3
type LaterWords = List<(Blank, Word)> where 1 <= it.size <= 3
type Legibility = readable | no_environment | no_command_line

fn spelled(word: Word) -> Text { word.map(piece => Text(piece.text)).join("") }

test "nothing after the first blank in a name changes the report, and the job is uncertain" (
  first: Word,
  later: LaterWords,
  legibility: Legibility,
) with scenarios {
  start = spelled(first)
  title = start + later.map(((blank, word)) => "{blank.text}{spelled(word)}").join("")
  with_job("", "LC_ALL=C", () => {
    if legibility == :no_environment { put(501, "environ", "\0\0") }
    results = [title, "{start} "].map(name => {
      put(501, "stat", stat_line(501, name, 500))
      if legibility != :no_command_line { put(501, "cmdline", "{name}\0") }
      run_command("-t table 500")
    })

    expect results[0] == results[1]
    expect results[0].exit_code == 3
    shown = "\n  {start.split('/').last() else ""}[501] "
    expect results[0].stdout.contains("{shown}is unknown, since its name may be a title\n")
  })
}
