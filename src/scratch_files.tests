// Tests of what a watch makes of sort's scratch files.
import ./sample_jobs { process, reads, writes }
import ./sample_watches { file, join, modified_after, outline, second_sort }

// Sort 2 holds the file, and passes its text encoding on to load.
fn large_sort(held: Descriptor) -> List<Process> {
  [process(2, "sort", "de", [writes(1, 8), held]), process(3, "load", "C", [reads(0, 8)])]
}

const scratch = Descriptor { ..reads(3, 7, :file), name: "/tmp/sortMt9UYu" }

// A change to that sort or its file, and whether the file is still a scratch file.
table Variation                | is_scratch: Bool {
  unchanged                    | true
  name_is_a_word               | true
  name_only_begins_an_argument | true
  name_ends_an_argument        | false
  name_has_another_length      | false
  name_has_other_characters    | false
  name_has_another_start       | false
  name_is_the_folders          | false
  standard_stream              | false
  pipe                         | false
  socket                       | false
  command_may_be_a_title       | false
  command_is_merge             | false
  command_is_cat               | false
}

fn varied_sort(variation: Variation) -> List<Process> {
  var steps = large_sort(scratch)
  edit held = steps[0].descriptors[1]
  match variation {
    :unchanged => {}
    :name_is_a_word => held.name = "/sortedfile"
    :name_only_begins_an_argument => steps[0].arguments = ["-T", "/tmp", "sortMt9UYu.old"]
    :name_ends_an_argument => {
      steps[0].arguments = ["-m", each("sortMt9UYu", "./sortMt9UYu", "-osortMt9UYu")]
    }
    :name_has_another_length => held.name = each("/tmp/sortMt9UY", "/tmp/sortMt9UYuu", "/tmp/sort")
    :name_has_other_characters => {
      held.name = each("/tmp/sortMt9U_u", "/tmp/sortMt9Ué", "/tmp/sortMt9UYé")
    }
    :name_has_another_start => held.name = each("/tmp/SortMt9UYu", "/tmp/asortMt9UYu")
    :name_is_the_folders => held.name = "/sortMt9UYu/f"
    :standard_stream => held.number = each(0, 2)
    :pipe => held.kind = :pipe
    :socket => held.kind = :socket
    :command_may_be_a_title => steps[0].may_be_title = true
    :command_is_merge => steps[0].command = "merge"
    :command_is_cat => steps[0].command = "cat"
  }

  steps
}

test "a scratch file has no writer that can't be seen, and any other file still does" {
  variation = each(Variation.all)
  steps = varied_sort(variation)
  is_new = each(true, false)
  lines = outline([[], steps.map(step => if is_new { modified_after(0, step) } else { step })])
  is_doubted = lines.any(line => line.starts_with("un") and line.ends_with(" 2 3"))
  expect is_doubted == not variation.is_scratch
}

test "a scratch file is still one if it's deleted while it's open, but not if it's renamed" {
  name = each("file:[7]", "/tmp/ledger")
  looks = [scratch, Descriptor { ..scratch, name }].map(held => {
    large_sort(held).map(step => modified_after(0, step))
  })

  expect outline(looks).has("unseen 2 3") == (name == "/tmp/ledger")
}

// What one look sees of a file that sort is using.
type ScratchUse = unopened | written | read_back | read_after_unseen_write
type ScratchUses = List<ScratchUse> where it.size <= 4
type Successor = ordinary(appends: Bool, is_empty: Bool) | scratch_file

test "what comes after a sort is judged the same, even if it gets a scratch file's inode" (
  uses: ScratchUses,
  successor: Successor,
  had_a_file_before: Bool,
) {
  outlines = [7, 70].map(inode => {
    date = process(1, "date", "sv", [writes(1, 6)])
    var looks: List<List<Process>> = [[], [], [], []]
    if had_a_file_before { looks[0] = [process(8, "cat", "C", [file])] }
    for each_use in uses {
      held = Descriptor { ..scratch, can_write: each_use == :written }
      var sorting = process(2, "sort", "sv", [reads(0, 6), held])
      if each_use == :read_after_unseen_write { sorting = modified_after(looks.size, sorting) }
      if each_use == :unopened { sorting.descriptors.truncate(1) }
      looks.push([date, sorting])
    }

    match successor {
      :ordinary(appends, is_empty) => {
        output = Descriptor { ..writes(1, inode, :file), appends, is_empty }
        looks.push([process(4, "cat", "C", [output])])
        looks.push([
          process(5, "merge", "C", [reads(3, inode, :file), writes(1, 8)]),
          process(6, "load", "C", [reads(0, 8)]),
        ])
      }
      :scratch_file => {
        held = Descriptor { ..reads(3, inode, :file), name: "/tmp/sortZZZZZZ" }
        looks.push(large_sort(held).map(step => Process { ..step, pid: step.pid + 10 }))
      }
    }

    outline(looks)
  })

  expect outlines[0] == outlines[1]
}

test "a file that only passed for a scratch file keeps its writers when it's renamed" {
  named = Descriptor { ..file, name: scratch.name }
  writer = process(1, "sort", "sv", each([named], [named, Descriptor { ..named, number: 3 }]))
  passing =
    process(3, "sort", "C", [Descriptor { ..scratch, can_write: each(true, false), appends: true }])
  expect outline([[writer], [passing], [second_sort(appends: true)], [join]]) == ["mismatch 1 9"]
}

test "a scratch file's writers still reach a step that reads it by another name" {
  writer = process(1, "sort", "sv", [Descriptor { ..scratch, can_write: true }])
  expect outline([[writer], [join]]) == ["mismatch 1 9"]
  reader = modified_after(0, process(2, "sort", "C", [scratch]))
  expect outline([[], [reader], [modified_after(0, join)]]) == ["unseen 9"]
}
