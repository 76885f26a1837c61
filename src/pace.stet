// Follows the reader through the file, and learns the safety gap from its fastest bursts.

// The gap is this many of the largest advance, since a sample can be late and a burst can be faster
// than any before it. A wide margin is cheap: it leaves a few samples' worth of reading to the end.
const margin = 4

// One process's descriptor for the file.
pub data Descriptor { pid: Int, number: Int }

// Where a descriptor will next read.
pub data Cursor { descriptor: Descriptor, position: Size }

pub type Gap = Int where 0 <= it <= margin << 56

pub type Pace {
  pub readonly min_gap: Size,
  pub readonly max_gap: Size?,
  // The largest advance of the run before this one.
  pub readonly earlier_advance: Size = 0,
  pub readonly cursors: List<Cursor> = [],
  // The furthest cursor, at the last sample that had any.
  pub readonly position: Size = 0,
  // The furthest cursor in any sample.
  pub readonly furthest: Size = 0,
  pub readonly largest_advance: Size = 0,
  // How many samples have shown an advance.
  pub readonly advances: Int = 0,
}
  claim @position <= @furthest
  claim (@largest_advance == 0) == (@furthest == 0)

pub fn Pace.new(min_gap: Size, max_gap: Size? = none) -> Pace { Pace { min_gap, max_gap } }

// Returns the pace that a second run begins with.
pub fn Pace.for_next_run(self) -> Pace {
  // It keeps what makes the gap, and nothing else.
  claim result.min_gap == @min_gap and result.max_gap == @max_gap
  claim result.earlier_advance == max(@earlier_advance, @largest_advance)
  claim result.cursors.is_empty() and result.furthest == 0 and result.advances == 0

  Pace { min_gap: @min_gap, max_gap: @max_gap, earlier_advance: @fastest_burst() }
}

pub fn Pace.fastest_burst(self) -> Size { max(@earlier_advance, @largest_advance) }

// Returns what the gap would be without a ceiling.
pub fn Pace.full_gap(self) -> Gap {
  claim result == max(@min_gap, 4 * max(@earlier_advance, @largest_advance))

  max(@min_gap, margin * @fastest_burst())
}

// The ceiling only takes from the margin. A gap that's less than an advance would let the reader
// reach the end just by doing that again.
pub fn Pace.gap(self) -> Gap {
  claim result >= @largest_advance and result >= @earlier_advance and result >= @min_gap

  // A gap that's too wide does harm too, since a reader may stop that far short of the end.
  claim result <= @full_gap()
  claim if @max_gap is some(ceiling) and ceiling < @full_gap() {
    result == max(ceiling, max(@min_gap, max(@earlier_advance, @largest_advance)))
  } else {
    result == @full_gap()
  }

  ceiling = @max_gap else return @full_gap()
  max(min(@full_gap(), ceiling), max(@min_gap, @fastest_burst()))
}

// Takes a sample of the reader's cursors, and returns the largest advance since the previous one.
pub fn Pace.observe(edit self, cursors: [Cursor]) -> Size {
  // No advance is missed, whether by one descriptor or by the reader as a whole.
  claim every now in cursors {
    every before in old @cursors {
      if before.descriptor == now.descriptor { result >= now.position - before.position }
    }
  }

  claim result >= @position - old @position

  // No advance is made up.
  claim result == max(@position - old @position, 0) or any now in cursors {
    any before in old @cursors {
      before.descriptor == now.descriptor and result == now.position - before.position
    }
  }

  // No advance is forgotten.
  claim @largest_advance == max(old @largest_advance, result)
  claim @cursors == cursors and @earlier_advance == old @earlier_advance
  claim @min_gap == old @min_gap and @max_gap == old @max_gap
  claim every cursor in cursors { cursor.position <= @position }
  claim if cursors.is_empty() {
    @position == old @position
  } else {
    any cursor in cursors { cursor.position == @position }
  }

  claim @furthest == max(old @furthest, @position)

  // A new descriptor may be a copy of an old one, so only what it adds to the position counts.
  position = cursors.map(cursor => cursor.position).max() else @position
  var advance: Size = max(position - @position, 0)
  for now in cursors {
    for before in @cursors {
      if before.descriptor == now.descriptor {
        advance = max(advance, now.position - before.position)
      }
    }
  }

  @cursors = cursors
  @position = position
  @furthest = max(@furthest, position)
  @largest_advance = max(@largest_advance, advance)
  if advance > 0 { @advances += 1 }
  advance
}
