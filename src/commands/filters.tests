// `--where` and `--except` (rule 1 in NOTES.md).
import server/scenarios { run_command }
import ../main { expect_error, output_of }
import ./helpers/folders { files_of }
import ./helpers/shops { with_products, with_shop }

const mall_products = """
  id,rating,discount,price,in_stock,category
  1,48,10,999,1,3
  2,45,30,1000,1,3
  3,50,40,2500,0,3
  4,40,5,5000,1,7
  5,49,0,5001,1,7
  -6,45,30,3000,1,12
  7,30,20,4000,1,9
  8,47,26,1500,1,10
  9,20,-5,2000,1,19

  """

test "dump prints its header and the matching products" with scenarios {
  with_products("mall", mall_products, () => {
    header = "id,rating,discount,price,in_stock,category\n"
    expect output_of("mall dump --where price=3000.. --except category=9")
      == "{header}-6,45,30,3000,1,12\n4,40,5,5000,1,7\n5,49,0,5001,1,7\n"
    expect output_of("mall dump --where id=..3 --except id=2 --where id=0.. --except in_stock=0")
      == "{header}1,48,10,999,1,3\n"
    expect output_of("mall dump --where id=1 --except id=1") == header
  })
}

test "top ranks only the matching products" with scenarios {
  with_products("mall", mall_products, () => {
    best = "mall top rating=3 discount=2"
    expect output_of("{best} --where in_stock=1 --where price=1000..5000 -n 4 --brief") == """
      winner id=-6 score=195
      winner id=2 score=195
      winner id=8 score=193
      winner id=4 score=130

      """
    picky = "--where category=10..19,3,12 --except id=2,-6,99 --except discount=-9..-3"
    expect output_of("{best} {picky} --brief")
      == "winner id=3 score=230\nwinner id=8 score=193\nwinner id=1 score=164\n"
    expect output_of("mall top rating=0 --where category=7.. --except id=4 -n 2 --brief")
      == "winner id=-6 score=0\nwinner id=5 score=0\n"
  })
}

test "conditions that contradict each other leave no winner and no bound" with scenarios {
  with_products("mall", mall_products, () => {
    query = "mall top price=1 --where price=..2999 --where price=3000.."
    expect output_of("{query} --brief") == ""
    expect output_of(query).starts_with("bound unseen none\nbound seen none\nwork reads=0/9 ")
  })
}

test "the total of reads takes in each filtered measure's index once" with scenarios {
  with_products("mall", mall_products, () => {
    filter = "--where price=0.. --except price=7 --where rating=0.. --except id=1"
    expect output_of("mall top rating=1 discount=1 {filter}").contains("/27 ")
    expect output_of("mall top price=1 rating=0 {filter}").contains("/18 ")
    expect output_of("mall top price=0 {filter}").contains("/27 ")
  })
}

test "a sold-out product is gone from the next query, and a restocked one is back" with scenarios {
  with_products("mall", mall_products, () => {
    query = "mall top rating=1 --where in_stock=1 -n 1 --brief"
    expect output_of(query) == "winner id=5 score=49\n"
    _ = output_of("mall put 5 in_stock=0")
    expect output_of(query) == "winner id=1 score=48\n"
    _ = output_of("mall put 3 in_stock=1")
    expect output_of(query) == "winner id=3 score=50\n"
  })
}

test "a filter works on a store in the old format, and writes nothing" with scenarios {
  with_shop(:old_format, () => {
    before = files_of("shop")
    filter = "--where rating=5.. --except id=8,36"
    expect output_of("shop top discount=1 {filter} --brief")
      == "winner id=57 score=20\nwinner id=-13 score=10\n"
    expect output_of("shop dump {filter}") == "id,rating,discount\n-13,5,10\n57,6,20\n"
    expect files_of("shop") == before
  })
}

test "an unknown name or a bad set is quoted, and nothing is printed" with scenarios {
  with_products("mall", mall_products, () => {
    command = "mall {each("dump", "top rating=1")} {each("--where", "--except")}"
    expect_error("{command} color=2", 1, "there's no measure named color")
    long = "={"12,".repeat(1000)}9..8"
    for set in ["=5000..1000", "=", "=1,,2", "=..", "=9223372036854775808", "", long[..]] {
      outcome = run_command("{command} price{set} --where color=2")
      expect (outcome.exit_code, outcome.stdout) == (2, "")
        and outcome.stderr.contains("price{set}")
    }
  })
}
