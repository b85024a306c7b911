// `--pin` (rules 1 and 8 in NOTES.md).
import server/scenarios
import ../main { expect_error, output_of }
import ./helpers/folders { files_of }
import ./helpers/shops { with_products, with_shop }

const front_products = """
  id,rating,discount,in_stock
  1,48,10,1
  2,45,30,1
  3,50,40,0
  4,40,5,1
  5,10,0,1
  -6,45,30,1
  7,30,20,1
  8,47,26,1

  """

test "pinned products come first, in the order that they were given" with scenarios {
  with_products("front", front_products, () => {
    best = "front top rating=3 discount=2"
    expect output_of("{best} --pin 5,2 -n 4 --brief") == """
      pinned id=5 score=30
      pinned id=2 score=195
      winner id=3 score=230
      winner id=-6 score=195

      """
    expect output_of("{best} --pin 7,99,-6 --pin 7,4 -n 5 --brief") == """
      pinned id=7 score=130
      pinned id=-6 score=195
      pinned id=4 score=130
      winner id=3 score=230
      winner id=2 score=195

      """
    expect output_of("{best} --where in_stock=1 --pin 5 -n 3 --brief")
      == "pinned id=5 score=30\nwinner id=-6 score=195\nwinner id=2 score=195\n"
    expect output_of("front top discount=-1 --pin 3 --brief") == """
      pinned id=3 score=-40
      winner id=5 score=0
      winner id=4 score=-5
      winner id=1 score=-10
      winner id=7 score=-20
      winner id=8 score=-26
      winner id=-6 score=-30
      winner id=2 score=-30

      """
  })
}

test "the bounds leave out the pinned products, and the work counts them" with scenarios {
  with_products("front", front_products, () => {
    expect output_of("front top rating=1 --pin -6,3 -n 3") == """
      pinned id=-6 score=45
      pinned id=3 score=50
      winner id=1 score=48
      bound unseen none
      bound seen id=8 score=47
      work reads=0/8 lookups=8

      """
  })
}

test "a pin that's gone or fails the filter takes no place" with scenarios {
  with_products("front", front_products, () => {
    query = "front top rating=1 -n 2"
    expect output_of("{query} --pin 99") == output_of(query)
    expect output_of("{query} --pin 3 {each("--where in_stock=1", "--except id=3")} --brief")
      == "winner id=1 score=48\nwinner id=8 score=47\n"
    _ = output_of("front remove 3")
    expect output_of("{query} --pin 3 --brief") == "winner id=1 score=48\nwinner id=8 score=47\n"
  })
}

test "pins work on a store in the old format, and write nothing" with scenarios {
  with_shop(:old_format, () => {
    before = files_of("shop")
    expect output_of("shop top rating=1 --pin 29,8,9 -n 4 --brief") == """
      pinned id=29 score=0
      pinned id=8 score=6
      winner id=57 score=6
      winner id=-13 score=5

      """
    expect files_of("shop") == before
  })
}

test "the different pins have to leave a place for a winner, even if they're gone" with scenarios {
  with_products("front", front_products, () => {
    message = "--pin has to leave a place for a winner, but it takes"
    expect_error("front top rating=1 --pin 1,2 -n 2", 2, "{message} 2 and -n is 2")
    expect_error("none top color=1 --pin 97 --pin 98,99 -n 2", 2, "{message} 3 and -n is 2")
    twenty = List.filled_by(20, id => "{id}").join(",")
    expect_error("front top rating=1 --pin {twenty}", 2, "{message} 20 and -n is 20")
    expect output_of("front top rating=1 --pin 1,01 --pin 1 -n 2 --brief")
      == "pinned id=1 score=48\nwinner id=3 score=50\n"
  })
}

test "a bad list of pins is quoted, and nothing is printed" with scenarios {
  with_products("front", front_products, () => {
    long = "{"12,".repeat(1000)}x"
    for list in ["1..3", "", ",", "1,", "1,,2", "1.5", "-x", "9223372036854775808", long[..]] {
      expect_error(
        "front top color=1 --pin 4 --pin '{list}'",
        2,
        "--pin \"{list}\" has to be a list of 64-bit identifiers, as in 17,42",
      )
    }
  })
}
