// A search that looks at one copy at a time, in the order of their ancestries, and so can stop
// after any step. Its caller says which copies to go into.

part of search

// A copy that's been entered, and the position in its menu of the next part to look at.
type Fork { outer: Region, choice: Int }

// Whether the copy at the end of a path is one of the parts that are left, or is inside one.
spec fn Fork.owes(self, shape: Shape, path: [Int]) -> Bool {
  opaque

  outer = @outer.lineage.path()
  menu = shape.menus.get(@outer.lineage.menu) else return false
  outer.is_prefix_of(path)
    and outer.size < path.size
    and any later in max(@choice, 0)..menu.parts.size { menu.parts[later] == path[outer.size] }
}

pub type Cursor {
  has_started: Bool = false,
  // The copies that have parts left to look at, from the outermost to the innermost.
  forks: List<Fork> = [],
}

// Whether its forks are real copies, and each comes before all that's left of those around it.
pub spec fn Cursor.is_of(self, shape: Shape, view: View) -> Bool {
  (@has_started or @forks.is_empty())
    and (every fork in @forks { fork.outer.is_true(shape, view) })
    and every j in 0..@forks.size {
      every i in 0..j {
        every path: List<Int> {
          if @forks[i].owes(shape, path) { precedes(@forks[j].outer.lineage.path(), path) }
        }
      }
    }
}

// Whether the copy at the end of a path is still to come, and hasn't been skipped.
pub spec fn Cursor.owes(self, shape: Shape, path: [Int]) -> Bool {
  not @has_started or any fork in @forks { fork.owes(shape, path) }
}

// Whether all that's still to come is after the copy at the end of a path.
pub spec fn Cursor.is_past(self, shape: Shape, earlier: [Int]) -> Bool {
  @has_started and every path: List<Int> {
    if @owes(shape, path) { precedes(earlier, path) }
  }
}

pub fn Cursor.new() -> Cursor { Cursor {} }

pub fn Cursor.is_done(self) -> Bool { @has_started and @forks.is_empty() }

// Looks at the next copy, and returns it unless its circle misses the window.
pub fn Cursor.step(edit self, shape: Shape, view: View) -> Region? {
  proved require @is_of(shape, view) and not @is_done()

  claim @is_of(shape, view)
  claim if result is some(found) { found.is_true(shape, view) }
  claim if result is some(found) { @is_past(shape, found.lineage.path()) }

  // It passes nothing but the copy that it returns, and one that misses the window.
  claim every path: List<Int> {
    if shown_circle(shape, view, path) is not none and (old self).owes(shape, path) {
      @owes(shape, path) or (result is some(found) and found.lineage.path().is_prefix_of(path))
    }
  }

  if not @has_started {
    prove every path: List<Int> {
      if is_shown(shape, view, path) { sighting(shape, view, []) is not none }
    } by {
      outer_copy_is_shown(shape, view, path, 0)
    }

    @has_started = true
    return Region.whole(shape, view)
  }

  last = @forks.size - 1
  found = @forks[last].advance(shape, view)
  if @forks[last].is_done(shape) { _ = @forks.pop() }
  found
}

fn Fork.is_done(self, shape: Shape) -> Bool {
  claim if result {
    every path: List<Int> { not @owes(shape, path) }
  }

  @choice == shape.menus[@outer.lineage.menu].parts.size
}

// Does what `Cursor.step` does, for the parts of one copy.
fn Fork.advance(edit self, shape: Shape, view: View) -> Region? {
  spec outer = (old @outer).lineage.path()

  proved require @outer.is_true(shape, view)
  require 0 <= @choice < shape.menus[@outer.lineage.menu].parts.size

  claim identical(@outer, old @outer)
  claim if result is some(found) {
    found.is_true(shape, view) and outer.is_prefix_of(found.lineage.path())
  }

  claim every path: List<Int> {
    if @owes(shape, path) {
      (old self).owes(shape, path)
        and if result is some(found) { precedes(found.lineage.path(), path) }
    }
  }

  claim every path: List<Int> {
    if is_shown(shape, view, path) and (old self).owes(shape, path) {
      @owes(shape, path) or (result is some(found) and found.lineage.path().is_prefix_of(path))
    }
  }

  spec part = shape.menus[@outer.lineage.menu].parts[@choice]
  spec before = self
  var found = @outer.inner(shape, view, @choice)
  @choice += 1

  // Only huge copies grow in number with the zoom, so listing them keeps each name quick to find.
  // Each adds just one part to its parent's listing, so a step costs the same at any depth.
  if @outer.is_huge() and edit found is some(inner) { inner.lineage = inner.lineage.listed() }

  prove every path: List<Int> {
    if is_shown(shape, view, path) and before.owes(shape, path) and not @owes(shape, path) {
      (outer + [part]).is_prefix_of(path) and sighting(shape, view, outer + [part]) is not none
    }
  } by {
    next_part_is_shown(shape, view, @outer.lineage, path)
  }

  found
}

// Makes the parts of the copy that was just found come next. Otherwise they're skipped.
pub fn Cursor.enter(edit self, shape: Shape, view: View, take found: Region) {
  spec outer = (old found).lineage.path()

  proved require @is_of(shape, view) and found.is_true(shape, view) and @is_past(shape, outer)

  claim @is_of(shape, view)
  claim every path: List<Int> {
    if (old self).owes(shape, path) or is_shown_inside(shape, view, outer, path) {
      @owes(shape, path)
    }
  }

  fork = Fork { outer: found, choice: 0 }
  prove every path: List<Int> {
    if is_shown_inside(shape, view, outer, path) { fork.owes(shape, path) }
  } by {
    next_part_is_shown(shape, view, fork.outer.lineage, path)
  }

  @forks.push(fork)
}
