// The steps that Undo can take back. Each remembers what was there before it.

// A drag makes many changes, which all carry its number. A change by itself has none.
pub data Step<T> { before: T, drag: Int? }

// The newest step is last.
pub type Steps<T> { pub readonly made: List<Step<T>> }

pub fn Steps.new<T>() -> Steps<T> { Steps { made: [] } }

// Notes a change that has been made.
pub fn Steps.record<T: Copy + Equal + Owned>(edit self, before: T, after: T, drag: Int?) {
  claim @follows(old self, before, after, drag)

  if before == after { return }
  if drag is not none and @made.last() is some(newest) and newest.drag == drag {
    if newest.before == after { @drop_newest() }
  } else {
    @made.push(Step { before, drag })
  }
}

// A change that changes nothing is no step. A drag's first change is a step, to which its others
// belong, unless they bring it back to where it began. Any other change is a step of its own.
pub spec fn Steps.follows<T: Copy + Equal>(
  self,
  earlier: Steps<T>,
  before: T,
  after: T,
  drag: Int?,
) -> Bool {
  count = earlier.made.size
  if before == after {
    identical(@made, earlier.made)
  } else if drag is none or count == 0 or earlier.made[count - 1].drag != drag {
    identical(@made, earlier.made + [Step { before, drag }])
  } else if earlier.made[count - 1].before == after {
    identical(@made, earlier.made[..count - 1])
  } else {
    identical(@made, earlier.made)
  }
}

pub fn Steps.drop_newest(edit self) {
  require not @made.is_empty()

  _ = @made.pop()
}
