// A store that an earlier version wrote still opens, and its next edit converts it.
import server/scenarios { read_file_bytes }
import ../main { output_of }
import ./helpers/shops { with_shop }
import ./helpers/interruptions { expect_all_or_nothing }

const old_products = """
  id,rating,discount
  -13,5,10
  -6,3,20
  1,1,0
  8,6,9223372036854775807
  22,2,0
  29,0,10
  36,5,20
  43,3,0
  50,1,10
  57,6,20
  64,4,0

  """

test "a store in the old format is read as it is, and converted by its next edit" with scenarios {
  with_shop(:old_format, () => {
    for is_converted in [false, true] {
      expect output_of("shop dump") == old_products
      expect output_of("shop get 57") == "rating=6 discount=20\n"
      expect output_of("shop check") == "ok: 11 products\n"
      expect output_of("shop top rating=3 discount=-1 -n 2")
        .starts_with("winner id=64 score=12\nwinner id=43 score=9\nbound ")
      expect (read_file_bytes("shop/pages-1") is none) == is_converted
      _ = output_of(each("shop put 1 rating=1", "shop compact"))
    }
  })
}

test "whatever fails, an old store is converted whole or not at all" with scenarios {
  with_shop(:old_format, () => { expect_all_or_nothing("put 1 rating=9") })
}
