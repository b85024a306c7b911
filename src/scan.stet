// Reads an index from either end. Keys with equal values come by rising identifier in both
// directions, since that's the order in which they rank.
import ./pages { Key, Link, Reader }
import ./tree { Tree }

pub type Direction = lowest_first | highest_first

pub type Scan {
  tree: Tree,
  direction: Direction,
  last: Key? = none,
  waiting: List<Key> = [],  // The next few keys, from last to first.
}

pub fn Scan.new(tree: Tree, direction: Direction) -> Scan { Scan { tree, direction } }

pub fn Scan.next(edit self, edit reader: Reader) -> Key? {
  root = try @tree.root
  if @waiting.is_empty() {
    @waiting = match @direction {
      :lowest_first => run_after(edit reader, root, @last)
      :highest_first => falling_run_after(edit reader, root, @last)
    }

    @waiting.reverse()
  }

  key = try @waiting.pop()
  @last = key
  key
}

fn run_after(edit reader: Reader, root: Link, last: Key?) -> List<Key> {
  run_from(edit reader, root, key => last is some(seen) and key <= seen)
}

// Returns the next few keys by falling value. A value's keys may span many leaves, and then they
// have to be read from the leftmost.
fn falling_run_after(edit reader: Reader, root: Link, last: Key?) -> List<Key> {
  if last is some(seen) {
    ties = run_after(edit reader, root, seen).filter(key => key.value == seen.value)
    if not ties.is_empty() { return ties }
  }

  lower = run_before(edit reader, root, key => not (last is some(seen) and key.value >= seen.value))
  lowest = lower.first()?.value else return []
  whole = lower.filter(key => key.value > lowest)
  if not whole.is_empty() { return whole.sorted_by(key => (~key.value, key.id)) }
  run_from(edit reader, root, key => key.value < lowest).filter(key => key.value == lowest)
}

// `is_before` splits the tree's keys into a first part and a second. This returns the start of the
// second part, as far as the end of its leaf.
fn run_from(edit reader: Reader, link: Link, is_before: fn(Key) -> Bool) -> List<Key> {
  page = reader.read_cached(link)
  match page.value {
    :leaf(leaf) => copy leaf.keys[leaf.keys.partition_point(is_before)..]
    :branch(children) => {
      // The second part begins in the last child that starts before it, or else in the next.
      start = max(children.partition_point(child => is_before(child.first)) - 1, 0)
      for child in children[start..] {
        run = run_from(edit reader, child.link, is_before)
        if not run.is_empty() { return run }
      }

      []
    }
  }
}

// Returns the end of the first part, from the start of its leaf.
fn run_before(edit reader: Reader, link: Link, is_before: fn(Key) -> Bool) -> List<Key> {
  page = reader.read_cached(link)
  match page.value {
    :leaf(leaf) => copy leaf.keys[..leaf.keys.partition_point(is_before)]
    :branch(children) => {
      started = children.partition_point(child => is_before(child.first))
      if started == 0 {
        []
      } else {
        run_before(edit reader, children[started - 1].link, is_before)
      }
    }
  }
}
