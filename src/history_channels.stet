// Turns the links in a file's history into channels.
part of histories

// Thousands of steps may each read what all before them wrote. So a block of at least this many
// writers gets a channel of its own, and isn't listed again for each reader.
const smallest_shared_block = 64

data Block { numbers: Run, is_sure: Bool }

// What the readers in one channel have in common.
data Supply { name: Text, blocks: List<Block> = [], outside: Outside? = none }

spec fn Block.gives(self, number: Int, is_sure: Bool) -> Bool {
  @numbers.has(number) and @is_sure == is_sure
}

spec fn Supply.gives(self, number: Int, is_sure: Bool) -> Bool {
  any block in @blocks { block.gives(number, is_sure) }
}

spec fn Intake.gets(self, number: Int, is_sure: Bool) -> Bool {
  if is_sure { @sure.has(number) } else { @doubtful.has(number) }
}

fn Intake.supplies(self) -> List<Supply> {
  claim every number: Int {
    every is_sure: Bool {
      result.any(supply => supply.gives(number, is_sure)) == @gets(number, is_sure)
    }
  }

  blocks = @doubtful.blocks().map(numbers => Block { numbers, is_sure: false })
    + @sure.blocks().map(numbers => Block { numbers, is_sure: true })

  supplies_of(@name, blocks)
}

fn supplies_of(name: Str, blocks: [Block]) -> List<Supply> {
  claim every supply in result {
    every block in supply.blocks { blocks.has(block) }
  }

  claim every block in blocks { result.any(supply => supply.blocks.has(block)) }

  var supplies: List<Supply> = [Supply { name }]
  for block in blocks {
    if block.is_large() {
      supplies.push(Supply { name, blocks: [block] })
    } else {
      supplies[0].blocks.push(block)
    }
  }

  supplies
}

fn Block.is_large(self) -> Bool { @numbers.until - @numbers.from >= smallest_shared_block }

// The end is that of the writer with this number.
spec fn History.is_end_of(self, end: End, number: Int) -> Bool {
  0 <= number < @sources.size
    and end == End { ..@sources.key_at(number), may_be_lost: end.may_be_lost }
}

spec fn History.lists(self, writers: [End], number: Int, is_sure: Bool) -> Bool {
  any end in writers { @is_end_of(end, number) and end.may_be_lost != is_sure }
}

fn History.writers_in(self, supply: Supply) -> List<End> {
  claim every end in result {
    any number: Int {
      @is_end_of(end, number) and supply.gives(number, not end.may_be_lost)
    }
  }

  claim every block in supply.blocks {
    every number in block.numbers.from..block.numbers.until {
      @lists(result, number, block.is_sure)
    }
  }

  var writers = List<End>()
  for block in supply.blocks {
    for number in block.numbers.from..block.numbers.until {
      writers.push(End { ..@sources.key_at(number), may_be_lost: not block.is_sure })
    }
  }

  writers
}

// Each reader in a channel is linked to all of its writers, so that no route joins a pair that
// shared no data. What comes from outside has channels of its own.
pub fn History.channels(self) -> List<Channel> {
  // A channel joins a writer to a reader just if they're linked, and as surely.
  claim every channel in result {
    every reader in channel.readers {
      every end in channel.writers {
        @intakes.get(reader) is some(intake) and any number: Int {
          @is_end_of(end, number) and intake.gets(number, not end.may_be_lost)
        }
      }
    }
  }

  claim every reader, intake in @intakes {
    every number: Int {
      every is_sure: Bool {
        not intake.gets(number, is_sure) or any channel in result {
          channel.readers.has(reader) and @lists(channel.writers, number, is_sure)
        }
      }
    }
  }

  @readers_by_supply().map((supply, readers) => Channel {
    file: @key.id,
    name: supply.name,
    kind: @key.kind,
    writers: @writers_in(supply),
    readers,
    outside: supply.outside,
  })
}

spec fn Intake.gets_all(self, supply: Supply) -> Bool {
  every number: Int {
    every is_sure: Bool { not supply.gives(number, is_sure) or @gets(number, is_sure) }
  }
}

spec fn History.are_linked(self, groups: Map<Supply, List<End>>) -> Bool {
  every supply, readers in groups {
    every reader in readers {
      @intakes.get(reader) is some(intake) and intake.gets_all(supply)
    }
  }
}

spec fn is_served(groups: Map<Supply, List<End>>, reader: End, intake: Intake) -> Bool {
  every number: Int {
    every is_sure: Bool {
      not intake.gets(number, is_sure) or any supply: Supply {
        is_in(groups, supply, reader) and supply.gives(number, is_sure)
      }
    }
  }
}

fn History.readers_by_supply(self) -> Map<Supply, List<End>> {
  claim @are_linked(result)
  claim every reader, intake in @intakes { is_served(result, reader, intake) }

  // A step may open a pipe again by another number, as by /dev/fd/63, after its writer has gone.
  fed_steps = Set.of(@intakes.filter_map((reader, intake) => {
    if intake.met_writer { reader.step } else { none }
  }))

  var groups = Map<Supply, List<End>>()
  for reader, intake in @intakes {
    invariant @are_linked(groups)
    invariant every done, taken in @intakes { _rest.has(done) or is_served(groups, done, taken) }

    var supplies = intake.supplies()
    if @key.kind == :file and intake.came_first {
      supplies.push(Supply { name: intake.name, outside: :input_file })
    }

    if intake.gets_unseen_data or (@key.kind != :file and not fed_steps.has(reader.step)) {
      supplies.push(Supply { name: intake.name, outside: :unseen_writer })
    }

    spec before = groups
    enroll(edit groups, reader, supplies)
    prove every supply in supplies { is_in(groups, supply, reader) }
    prove is_served(groups, reader, intake)
    prove every done, taken in @intakes {
      not is_served(before, done, taken) or is_served(groups, done, taken)
    }
  }

  groups
}

spec fn is_in(groups: Map<Supply, List<End>>, supply: Supply, reader: End) -> Bool {
  groups.get(supply) is some(readers) and readers.has(reader)
}

fn enroll(edit groups: Map<Supply, List<End>>, reader: End, supplies: [Supply]) {
  claim every supply: Supply {
    every each: End {
      is_in(groups, supply, each)
        == (is_in(old groups, supply, each) or (each == reader and supplies.has(supply)))
    }
  }

  for supply in supplies { groups.get_or_insert(supply, []).push(reader) }
}
