import system { FakeDisk }
import ./snapshot { Snapshot }

with Fs, Disk, FileInfo, FileControl = FakeDisk.new()

test "a new store has its measures and no products" {
  create("shop", ["rating", "discount"], 3)
  snapshot = Snapshot.open("shop")
  expect snapshot.get(1) is none
  expect snapshot.columns_of(["discount", "rating"]) == [1, 0]
  expect snapshot.columns_of(["price"]) fails Refusal.unknown_measure("price")
  expect snapshot.columns_of(["rating", "rating"]) fails Refusal.repeated_measure("rating")
}

test "measures need distinct, plain names" {
  expect create("shop", ["a", "a"], 3) fails Refusal.repeated_measure("a")
  expect create("shop", ["a b"], 3) fails Refusal.bad_measure_name("a b")
  expect Snapshot.open("shop") fails Refusal.not_a_store
}

test "creating a store never replaces anything" {
  name = each("manifest", "pages-0", "notes.txt")
  Fs.files["shop/{name}"] = [1]
  expect create("shop", ["a"], 3) fails Refusal.folder_in_use
}
