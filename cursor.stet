// A search that looks at one copy at a time, in the order of their ancestries, and so can stop
// after any step. Its caller says which copies to go into.

part of search

// A copy whose circle touches the window.
pub data Found { seen: Sighting, lineage: Lineage }

// A copy that's been entered, and the position in its menu of the next part to look at.
type Fork { outer: Found, choice: Int }

pub type Cursor {
  has_started: Bool = false,
  // The copies that have parts left to look at, from the outermost to the innermost.
  forks: List<Fork> = [],
}

pub fn Cursor.new() -> Cursor { Cursor {} }

pub fn Cursor.is_done(self) -> Bool { @has_started and @forks.is_empty() }

// Looks at the next copy, and returns it unless its circle misses the window.
pub fn Cursor.step(edit self, shape: Shape, view: View) -> Found? {
  require not @is_done()

  if not @has_started {
    @has_started = true
    return Found { seen: try sight_whole(shape, view), lineage: Lineage {} }
  }

  edit fork = @forks[@forks.size - 1]
  found = fork.outer.inner(shape, view, fork.choice)
  fork.choice += 1
  if fork.choice == shape.menus[fork.outer.lineage.menu].parts.size { _ = @forks.pop() }
  found
}

// Makes the parts of the copy that was just found come next. Otherwise they're skipped.
pub fn Cursor.enter(edit self, take found: Found) { @forks.push(Fork { outer: found, choice: 0 }) }

// Returns the copy at a position in this one's menu, unless its circle misses the window.
fn Found.inner(self, shape: Shape, view: View, choice: Int) -> Found? {
  part = shape.menus[@lineage.menu].parts[choice]
  seen = match @seen {
    :huge(outer) => try sight_part(shape, view, outer, part)
    :placed(outer) => {
      placed = outer.inner(shape.steps[part])
      if not touches(placed.circle(), corner(view)) { return none }
      Sighting.placed(placed)
    }
  }

  // Only huge copies grow in number with the zoom, so listing them keeps each name quick to find.
  lineage = @lineage.child(shape, choice)
  is_root = @seen is :huge(_) and seen is :placed(_)
  Found { seen, lineage: if is_root { lineage.listed() } else { lineage } }
}
