import ./findings
import ./jobs { Descriptor, Process }
import ./report
import ./sample_jobs { process, reads, reads_and_writes, sample_table, steps_at_ends, writes }
import ./sample_looks { instant_of, look_at, time_of, watched }
import ./sample_watches { file, join, modified_after, outline, second_sort, sort }

test "a file carries data to a reader at the same look or a later one, and no earlier one" {
  expect outline(each([[sort, join]], [[sort], [join]], [[sort], [], [], [join]]))
    == ["mismatch 1 9"]
  expect outline([[join], [sort]]) == ["unchecked 9"]
  expect outline(each([[join], [sort, join]], [[join], [sort], [join]]))
    == ["mismatch 1 9", "unchecked 9"]
}

test "a step's roles apply to all that it ever had open" {
  expect outline([
    [sort],
    [process(2, "cat", "C", [reads(3, 7, :file)])],
    [process(2, "cat", "C", [writes(4, 8, :file)])],
    [process(9, "join", "C", [reads(3, 8, :file)])],
  ]) == ["mismatch 1 2 9"]
}

test "a second writer that's found with the file empty has removed the first one's data" {
  appends = each(true, false)
  empty = second_sort(appends, is_empty: true)
  expect outline([[sort], [second_sort(appends)], [empty], [second_sort(appends)], [join]]) == []
}

test "a second writer leaves a route as it was if it appends, and only possible if not" {
  expect outline([[sort], [second_sort(appends: true)], [join]]) == ["mismatch 1 9"]
  expect outline([[sort], [second_sort()], [join]]) == ["possible 1 9"]
  appender = Process { ..second_sort(appends: true), pid: 3 }
  expect outline([[sort], [second_sort()], [appender], [join]]) == ["possible 1 9"]
}

test "a second writer takes nothing from a reader that came no later, or a writer that stayed" {
  empty = second_sort(is_empty: true)
  expect outline(
    each(
      [[sort], [join], [empty, join], [join]],
      [[sort], [empty, join], [join]],
      [[sort], [sort, empty], [empty], [join]],
    )
  ) == ["mismatch 1 9"]
}

test "a reader that opens the file both ways isn't its writer, and takes nothing from itself" {
  both = process(9, "join", "C", [reads_and_writes(3, 7, :file)])
  expect outline([[both], [both]]) == ["unchecked 9"]
  expect outline([[sort], [both], [both]]) == ["mismatch 1 9"]
}

test "a file goes by the name that its writer knew" {
  named = process(1, "sort", "sv", [Descriptor { ..file, name: "f" }])
  reusing = process(2, "sort", "sv", [Descriptor { ..file, name: "h", is_empty: true }])
  job = watched([[named], [join], [reusing], [Process { ..join, pid: 10 }]])
  expect report.text_of(job, findings.examine(job))
    .contains("\nConnections\n  sort[1] -> f -> join[9]\n  sort[2] -> h -> join[10]\n\n")
}

test "a file that's modified during the watch, with no step near, has a writer that can't be seen" {
  expect outline([[], [], [modified_after(each(0, 1, 2), join)]]) == ["unseen 9"]
  expect outline([[], [], [modified_after(each(-1, 3), join)]]) == ["unchecked 9"]
  expect outline([[], [modified_after(0, process(2, "cat", "C", join.descriptors))]]) == []
}

test "a writer accounts for a modification at the two looks before it, or the two after" {
  held_at = each(1..=8)
  agreeing = process(1, "sort", "C", [file])
  reads_from = each(5, 6, 9)
  looks = List.filled_by(9, at => {
    open = [agreeing, join].filter(step => {
      if step == join { at + 1 >= reads_from } else { at + 1 == held_at }
    })

    if at + 1 > 4 { open.map(step => modified_after(4, step)) } else { open }
  })

  expect outline(looks).has("unseen 9") == not (3 <= held_at <= 6)
}

test "an unseen writer doesn't append, and takes nothing from a reader that came before it" {
  late = modified_after(3, join)
  expect outline([[sort], [], [], [late]]) == ["possible 1 9", "unseen 9"]
  expect outline([[sort], [], [join], [late]]) == ["mismatch 1 9", "unseen 9"]
  expect outline([[], [], [join], [late]]) == ["unseen 9", "unchecked 9"]
  expect outline([[], [], [join], [Process { ..late, pid: 10 }]]) == ["unseen 10", "unchecked 9"]
}

test "an unseen writer's data is gone once a later writer is found with the file empty" {
  is_empty = each(true, false)
  expect outline([[], [], [modified_after(0, second_sort(is_empty: is_empty))], [join]])
    == if is_empty { [] } else { ["unseen 9"] }
}

test "a time that's set back, as by cp -p, puts no later writer in doubt" {
  is_empty = each(true, false)
  copier = process(1, "sort", "sv", [Descriptor { ..file, is_empty }])
  expect outline([[], [], [], [copier], [modified_after(0, join)]])
    == if is_empty { ["mismatch 1 9"] } else { ["mismatch 1 9", "unseen 9"] }
}

test "a time that a step accounted for isn't judged again by a later writer" {
  later = [second_sort(appends: true), join].map(step => modified_after(1, step))
  expect outline([[sort], [], [], [], [], [], [later[0]], [later[1]]]) == ["mismatch 1 9"]
}

test "steps that each read what all before them wrote aren't listed for each pair" {
  appending = Descriptor { ..file, appends: true }
  looks = List<List<Process>>.filled_by(2000, at => {
    setting = if at == 700 { "sv" } else { "C" }
    is_writer = at % 2 == 0
    [
      if is_writer {
        process(at, "sort", setting, [appending])
      } else {
        Process { ..join, pid: at }
      },
    ]
  })

  job = watched(looks)
  pairs = 1000 * 1001 / 2
  expect job.channels.sum(channel => channel.writers.size * channel.readers.size) == pairs
  expect job.channels.sum(channel => channel.writers.size + channel.readers.size) < pairs / 10
  expect findings.examine(job).mismatches.map(trace => steps_at_ends(trace))
    == List.filled_by(650, at => (700, 701 + 2 * at))
}

const piped_sort = process(1, "sort", "sv", [writes(1, 7)])
const piped_join = process(9, "join", "C", [reads(0, 7)])

test "a pipe connects a writer and a reader that any one look sees together" {
  expect outline([[piped_join], [piped_sort, piped_join], [piped_join]]) == ["mismatch 1 9"]
}

test "a pipe's earlier writer gives a possible route, and its later writer none" {
  expect outline([[piped_sort], [piped_join]]) == ["possible 1 9", "unseen 9"]
  expect outline([[piped_sort], [process(2, "wc", "C", [writes(1, 7)]), piped_join]])
    == ["possible 1 9"]
  expect outline([[piped_join], [piped_sort]]) == ["unseen 9"]
}

test "a reader that has met a writer may open the pipe again without one" {
  again = process(9, "join", "C", [reads(0, 7), reads(3, 7)])
  expect outline([[piped_sort, piped_join], [again]]) == ["mismatch 1 9"]
}

test "a step that opens a pipe twice is listed once, and a shell is traced by its standard input" {
  shell = process(2, "bash", "C", [reads(0, 7), writes(1, 8), reads(63, 7)])
  early = Process { ..shell, descriptors: [reads(63, 7)] }
  late = process(9, "join", "C", [reads(0, 8)])
  job = watched([[piped_sort, early], each([piped_sort, shell, late], [shell, late])])
  text = report.text_of(job, findings.examine(job))
  expect text.count("sort[1] -> pipe:[7] -> bash[2]\n") == 1
  expect text.contains(" -> pipe:[7] -> fd 0\n  bash[2] may preserve it\n")
}

test "a named pipe that reuses a file's inode isn't taken for it" {
  expect outline([[sort], [piped_join]]) == ["unseen 9"]
}

test "a gap runs from the beginning of one look to the end of the next" {
  known = commands.parse(sample_table)
  end = each(40, 41)
  var timeline = Timeline.new(time_of(0))
  timeline.add(Look { ..look_at(20, []), began: instant_of(0) }, known)
  timeline.add(Look { ..look_at(21, []), ended: instant_of(end) }, known)
  timeline.add(look_at(42, []), known)
  expect timeline.finish(known, was_stopped: false).coverage
    == :watch(if end == 41 { [:gap] } else { [] })
}
