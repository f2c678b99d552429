// A set of numbers that mostly come in a row, which takes little room however many there are.

pub data Run { from: Size, until: Size }

pub fn Run.has(self, number: Int) -> Bool { @from <= number < @until }

pub type Runs { runs: List<Run> = [] }

pub fn Runs.new() -> Runs { Runs {} }

pub spec fn Runs.has(self, number: Int) -> Bool {
  any run in @runs { run.has(number) }
}

pub fn Runs.add(edit self, number: Size) {
  claim every other: Int { @has(other) == ((old self).has(other) or other == number) }

  if @runs.any(run => run.has(number)) { return }
  match @runs.find_where(run => run.until == number and run.from <= number) {
    some(at) => @runs[at].until += 1
    none => @runs.push(Run { from: number, until: number + 1 })
  }
}

// Splits the set into blocks that begin at a multiple of their size, which is a power of two. A run
// needs only a few of them, and sets that overlap have most of theirs in common.
pub fn Runs.blocks(self) -> List<Run> {
  claim every number: Int { result.any(block => block.has(number)) == @has(number) }

  @runs.flat_map(run => run.blocks())
}

fn Run.blocks(self) -> List<Run> {
  claim every number: Int { result.any(block => block.has(number)) == @has(number) }

  var blocks = List<Run>(), from = @from
  while from < @until {
    var size = 1
    while from % (2 * size) == 0 and from + 2 * size <= @until { size *= 2 }
    blocks.push(Run { from, until: from + size })
    from += size
  }

  blocks
}
