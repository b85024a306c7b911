import io
import ./pages { Reader, Writer }
import ./tree { Builder, Change, Tree }

// Updates a tree in the file "pages". Its pages are tiny, so that a few keys make a deep tree.
pub fn updated(before: Tree, changes: [Change]) -> Tree {
  var builder = Builder.new(Writer.open("pages", io.stat("pages")?.size else 0), 3)
  after = builder.update(Reader.open("pages"), before, changes)
  _ = builder.finish()
  after
}
