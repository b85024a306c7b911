// Reads every page that's in use, and checks that the indexes agree with the products.
import ./page_file { Damaged }
import ./pages { Key, Leaf }
import ./store { Snapshot }
import ./tree { Tree }

pub fn check(snapshot: Snapshot) {
  manifest = snapshot.manifest
  products = read_whole(snapshot, manifest.products)
  count = manifest.product_count
  if products.keys.size != count or products.cells.size != count * manifest.measures.size {
    fail Damaged { detail: "the products don't match the manifest" }
  }

  for column, measure in manifest.measures {
    expected =
      List.filled_by(count, at => Key { value: products.row(at)[column], id: products.keys[at].id })
    if read_whole(snapshot, measure.index).keys != expected.sorted() {
      fail Damaged { detail: "the index of {measure.name} doesn't match the products" }
    }
  }
}

fn read_whole(snapshot: Snapshot, tree: Tree) -> Leaf {
  var whole = Leaf {}
  tree.each_leaf(snapshot.reader, leaf => {
    whole.keys.extend(leaf.keys)
    whole.cells.extend(leaf.cells)
  })

  whole
}
