import ./findings
import ./flows { Trace }
import ./jobs { Descriptor, Process }
import ./report
import ./sample_jobs { process, reads, reads_and_writes, sample_table, writes }
import ./sample_looks { instant_of, look_at, time_of, watched }

// Each finding as its kind and the pids along its route.
fn outline(looks: [List<Process>]) -> List<Text> {
  job = watched(looks)
  found = findings.examine(job)
  lines(job, "mismatch", found.mismatches)
    + lines(job, "possible", found.doubts)
    + lines(job, "unseen", found.unseen_writers)
    + lines(job, "unchecked", found.input_files)
}

fn lines(job: Job, label: Str, traces: [Trace]) -> List<Text> {
  flows.routes_of(job, traces).map(route => {
    pids = route.filter_map(node => job.steps.get(node)?.process.pid)
    "{label} {pids.map(pid => "{pid}").join(" ")}"
  })
}

const file = writes(1, 7, :file)
const sort = process(1, "sort", "sv", [file])
const join = process(9, "join", "C", [reads(3, 7, :file)])

fn second_sort(appends: Bool = false, is_empty: Bool = false) -> Process {
  process(2, "sort", "C", [Descriptor { ..file, appends, is_empty }])
}

test "a file carries data to a reader at the same look or a later one, and no earlier one" {
  expect outline(each([[sort, join]], [[sort], [join]], [[sort], [], [], [join]]))
    == ["mismatch 1 9"]
  expect outline([[join], [sort]]) == ["unchecked 9"]
  expect outline(each([[join], [sort, join]], [[join], [sort], [join]]))
    == ["mismatch 1 9", "unchecked 9"]
}

test "a step's roles apply to all that it ever had open" {
  expect outline([
    [sort],
    [process(2, "cat", "C", [reads(3, 7, :file)])],
    [process(2, "cat", "C", [writes(4, 8, :file)])],
    [process(9, "join", "C", [reads(3, 8, :file)])],
  ]) == ["mismatch 1 2 9"]
}

test "a second writer that's found with the file empty has removed the first one's data" {
  appends = each(true, false)
  empty = second_sort(appends, is_empty: true)
  expect outline([[sort], [second_sort(appends)], [empty], [second_sort(appends)], [join]]) == []
}

test "a second writer leaves a route as it was if it appends, and only possible if not" {
  expect outline([[sort], [second_sort(appends: true)], [join]]) == ["mismatch 1 9"]
  expect outline([[sort], [second_sort()], [join]]) == ["possible 1 9"]
  appender = Process { ..second_sort(appends: true), pid: 3 }
  expect outline([[sort], [second_sort()], [appender], [join]]) == ["possible 1 9"]
}

test "a second writer takes nothing from a reader that came no later, or a writer that stayed" {
  empty = second_sort(is_empty: true)
  expect outline(
    each(
      [[sort], [join], [empty, join], [join]],
      [[sort], [empty, join], [join]],
      [[sort], [sort, empty], [empty], [join]],
    )
  ) == ["mismatch 1 9"]
}

test "a reader that opens the file both ways isn't its writer, and takes nothing from itself" {
  both = process(9, "join", "C", [reads_and_writes(3, 7, :file)])
  expect outline([[both], [both]]) == ["unchecked 9"]
  expect outline([[sort], [both], [both]]) == ["mismatch 1 9"]
}

test "a file goes by the name that its writer knew" {
  named = process(1, "sort", "sv", [Descriptor { ..file, name: "f" }])
  reusing = process(2, "sort", "sv", [Descriptor { ..file, name: "h", is_empty: true }])
  job = watched([[named], [join], [reusing], [Process { ..join, pid: 10 }]])
  expect report.text_of(job, findings.examine(job))
    .contains("\nConnections\n  sort[1] -> f -> join[9]\n  sort[2] -> h -> join[10]\n\n")
}

// Its file was modified halfway between this look and the next.
fn modified_after(look: Int, step: Process) -> Process {
  modified = time_of(look) + 25ms
  Process { ..step, descriptors: step.descriptors.map(each => Descriptor { ..each, modified }) }
}

test "a file that's modified during the watch, with no step near, has a writer that can't be seen" {
  expect outline([[], [], [modified_after(each(0, 1, 2), join)]]) == ["unseen 9"]
  expect outline([[], [], [modified_after(each(-1, 3), join)]]) == ["unchecked 9"]
  expect outline([[], [modified_after(0, process(2, "cat", "C", join.descriptors))]]) == []
}

test "a writer accounts for a modification at the two looks before it, or the two after" {
  held_at = each(1..=8)
  agreeing = process(1, "sort", "C", [file])
  reads_from = each(5, 6, 9)
  looks = List.filled_by(9, at => {
    open = [agreeing, join].filter(step => {
      if step == join { at + 1 >= reads_from } else { at + 1 == held_at }
    })

    if at + 1 > 4 { open.map(step => modified_after(4, step)) } else { open }
  })

  expect outline(looks).has("unseen 9") == not (3 <= held_at <= 6)
}

test "an unseen writer doesn't append, and takes nothing from a reader that came before it" {
  late = modified_after(3, join)
  expect outline([[sort], [], [], [late]]) == ["possible 1 9", "unseen 9"]
  expect outline([[sort], [], [join], [late]]) == ["mismatch 1 9", "unseen 9"]
  expect outline([[], [], [join], [late]]) == ["unseen 9", "unchecked 9"]
  expect outline([[], [], [join], [Process { ..late, pid: 10 }]]) == ["unseen 10", "unchecked 9"]
}

test "an unseen writer's data is gone once a later writer is found with the file empty" {
  is_empty = each(true, false)
  expect outline([[], [], [modified_after(0, second_sort(is_empty: is_empty))], [join]])
    == if is_empty { [] } else { ["unseen 9"] }
}

test "a time that's set back, as by cp -p, puts no later writer in doubt" {
  is_empty = each(true, false)
  copier = process(1, "sort", "sv", [Descriptor { ..file, is_empty }])
  expect outline([[], [], [], [copier], [modified_after(0, join)]])
    == if is_empty { ["mismatch 1 9"] } else { ["mismatch 1 9", "unseen 9"] }
}

test "a time that a step accounted for isn't judged again by a later writer" {
  later = [second_sort(appends: true), join].map(step => modified_after(1, step))
  expect outline([[sort], [], [], [], [], [], [later[0]], [later[1]]]) == ["mismatch 1 9"]
}

test "steps that each read what all before them wrote aren't listed for each pair" {
  appending = Descriptor { ..file, appends: true }
  looks = List<List<Process>>.filled_by(2000, at => {
    setting = if at == 700 { "sv" } else { "C" }
    is_writer = at % 2 == 0
    [
      if is_writer {
        process(at, "sort", setting, [appending])
      } else {
        Process { ..join, pid: at }
      },
    ]
  })

  job = watched(looks)
  pairs = 1000 * 1001 / 2
  expect job.channels.sum(channel => channel.writers.size * channel.readers.size) == pairs
  expect job.channels.sum(channel => channel.writers.size + channel.readers.size) < pairs / 10
  expect findings.examine(job).mismatches.map(trace => (Int(trace.source), Int(trace.consumer)))
    == List.filled_by(650, at => (700, 701 + 2 * at))
}

const piped_sort = process(1, "sort", "sv", [writes(1, 7)])
const piped_join = process(9, "join", "C", [reads(0, 7)])

test "a pipe connects a writer and a reader that any one look sees together" {
  expect outline([[piped_join], [piped_sort, piped_join], [piped_join]]) == ["mismatch 1 9"]
}

test "a pipe's earlier writer gives a possible route, and its later writer none" {
  expect outline([[piped_sort], [piped_join]]) == ["possible 1 9", "unseen 9"]
  expect outline([[piped_sort], [process(2, "wc", "C", [writes(1, 7)]), piped_join]])
    == ["possible 1 9"]
  expect outline([[piped_join], [piped_sort]]) == ["unseen 9"]
}

test "a reader that has met a writer may open the pipe again without one" {
  again = process(9, "join", "C", [reads(0, 7), reads(3, 7)])
  expect outline([[piped_sort, piped_join], [again]]) == ["mismatch 1 9"]
}

test "a step that opens a pipe twice is listed once, and a shell is traced by its standard input" {
  shell = process(2, "bash", "C", [reads(0, 7), writes(1, 8), reads(63, 7)])
  early = Process { ..shell, descriptors: [reads(63, 7)] }
  late = process(9, "join", "C", [reads(0, 8)])
  job = watched([[piped_sort, early], each([piped_sort, shell, late], [shell, late])])
  text = report.text_of(job, findings.examine(job))
  expect text.count("sort[1] -> pipe:[7] -> bash[2]\n") == 1
  expect text.contains(" -> pipe:[7] -> fd 0\n  bash[2] may preserve it\n")
}

test "a named pipe that reuses a file's inode isn't taken for it" {
  expect outline([[sort], [piped_join]]) == ["unseen 9"]
}

test "a gap runs from the beginning of one look to the end of the next" {
  known = commands.parse(sample_table)
  end = each(40, 41)
  var timeline = Timeline.new(time_of(0))
  timeline.add(Look { ..look_at(20, []), began: instant_of(0) }, known)
  timeline.add(Look { ..look_at(21, []), ended: instant_of(end) }, known)
  timeline.add(look_at(42, []), known)
  expect timeline.finish(known, :whole_watch).has_gap == (end == 41)
}

// Sort 2 holds the file, and passes its text encoding on to load.
fn large_sort(held: Descriptor) -> List<Process> {
  [process(2, "sort", "de", [writes(1, 8), held]), process(3, "load", "C", [reads(0, 8)])]
}

const scratch = Descriptor { ..reads(3, 7, :file), name: "/tmp/sortMt9UYu" }

test "a scratch file has no writer that can't be seen, and any other file still does" {
  var steps = large_sort(scratch)
  edit held = steps[0].descriptors[1]
  change = each(0..14)
  match change {
    0 => {}
    1 => held.name = "/sortedfile"
    2 => steps[0].arguments = ["-T", "/tmp", "sortMt9UYu.old"]
    3 => steps[0].arguments = ["-m", each("sortMt9UYu", "./sortMt9UYu", "-osortMt9UYu")]
    4 => held.name = each("/tmp/sortMt9UY", "/tmp/sortMt9UYuu", "/tmp/sort")
    5 => held.name = each("/tmp/sortMt9U_u", "/tmp/sortMt9Ué", "/tmp/sortMt9UYé")
    6 => held.name = each("/tmp/SortMt9UYu", "/tmp/asortMt9UYu")
    7 => held.name = "/sortMt9UYu/f"
    8 => held.number = each(0, 2)
    9 => held.kind = :pipe
    10 => held.kind = :socket
    11 => steps[0].may_be_title = true
    12 => steps[0].command = "merge"
    else => steps[0].command = "cat"
  }

  is_new = each(true, false)
  lines = outline([[], steps.map(step => if is_new { modified_after(0, step) } else { step })])
  expect lines.any(line => line.starts_with("un") and line.ends_with(" 2 3")) == (change > 2)
}

test "a scratch file is still one if it's deleted while it's open, but not if it's renamed" {
  name = each("file:[7]", "/tmp/ledger")
  looks = [scratch, Descriptor { ..scratch, name }].map(held => {
    large_sort(held).map(step => modified_after(0, step))
  })

  expect outline(looks).has("unseen 2 3") == (name == "/tmp/ledger")
}

// What one look sees of a file that sort is using.
type ScratchUse = unopened | written | read_back | read_after_unseen_write
type ScratchUses = List<ScratchUse> where it.size <= 4
type Successor = ordinary(appends: Bool, is_empty: Bool) | scratch_file

test "what comes after a sort is judged the same, even if it gets a scratch file's inode" (
  uses: ScratchUses,
  successor: Successor,
  had_a_file_before: Bool,
) {
  outlines = [7, 70].map(inode => {
    date = process(1, "date", "sv", [writes(1, 6)])
    var looks: List<List<Process>> = [[], [], [], []]
    if had_a_file_before { looks[0] = [process(8, "cat", "C", [file])] }
    for each_use in uses {
      held = Descriptor { ..scratch, can_write: each_use == :written }
      var sorting = process(2, "sort", "sv", [reads(0, 6), held])
      if each_use == :read_after_unseen_write { sorting = modified_after(looks.size, sorting) }
      if each_use == :unopened { sorting.descriptors.truncate(1) }
      looks.push([date, sorting])
    }

    match successor {
      :ordinary(appends, is_empty) => {
        output = Descriptor { ..writes(1, inode, :file), appends, is_empty }
        looks.push([process(4, "cat", "C", [output])])
        looks.push([
          process(5, "merge", "C", [reads(3, inode, :file), writes(1, 8)]),
          process(6, "load", "C", [reads(0, 8)]),
        ])
      }
      :scratch_file => {
        held = Descriptor { ..reads(3, inode, :file), name: "/tmp/sortZZZZZZ" }
        looks.push(large_sort(held).map(step => Process { ..step, pid: step.pid + 10 }))
      }
    }

    outline(looks)
  })

  expect outlines[0] == outlines[1]
}

test "a file that only passed for a scratch file keeps its writers when it's renamed" {
  named = Descriptor { ..file, name: scratch.name }
  writer = process(1, "sort", "sv", each([named], [named, Descriptor { ..named, number: 3 }]))
  passing =
    process(3, "sort", "C", [Descriptor { ..scratch, can_write: each(true, false), appends: true }])
  expect outline([[writer], [passing], [second_sort(appends: true)], [join]]) == ["mismatch 1 9"]
}

test "a scratch file's writers still reach a step that reads it by another name" {
  writer = process(1, "sort", "sv", [Descriptor { ..scratch, can_write: true }])
  expect outline([[writer], [join]]) == ["mismatch 1 9"]
  reader = modified_after(0, process(2, "sort", "C", [scratch]))
  expect outline([[], [reader], [modified_after(0, join)]]) == ["unseen 9"]
}
