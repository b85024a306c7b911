// What each command prints, and what it refuses.
import server/scenarios { CommandResult, run_command, write_file }
import ../main { expect_error, on_machine, output_of }
import ./helpers/shops { products, sale, with_shop }

test "products can be added, changed and removed" with scenarios {
  with_shop(:small, () => {
    expect output_of("shop get 2") == "rating=4 discount=30\n"
    expect output_of("shop put 2 discount=-7") == ""
    expect output_of("shop get 2") == "rating=4 discount=-7\n"
    expect output_of("shop remove 2 2 99") == "removed 1 product\n"
    expect_error("shop get 2", 1, "there's no product 2")
  })
}

test "a load changes the columns that it has, or nothing if a line is wrong" with scenarios {
  with_shop(:small, () => {
    expect run_command("shop load -", input: "id,rating\n1,0\n2\n")
      == CommandResult { exit_code: 1, stderr: "bestfew: line 3: expected 2 cells\n" }
    expect run_command("shop load missing.csv").exit_code == 3
    expect output_of("shop dump") == products

    expect run_command("shop load -", input: sale) == CommandResult {}
    expect output_of("shop dump") == "id,rating,discount\n1,5,40\n2,4,30\n3,3,10\n4,1,50\n"
  })
}

test "top prints the winners, the bounds and the work" with scenarios {
  with_shop(:small, () => {
    expect output_of("shop top rating=10 discount=1 -n 1") == """
      winner id=2 score=70
      bound unseen id=2 score=70
      bound seen id=1 score=50
      work reads=3/8 lookups=0

      """
    expect output_of("shop top discount=-1") == """
      winner id=1 score=0
      winner id=4 score=-5
      winner id=3 score=-10
      winner id=2 score=-30
      bound unseen none
      bound seen none
      work reads=4/4 lookups=0

      """
    expect run_command("shop top rating=2147483648").exit_code == 2
    expect run_command("shop top rating=1 -n 0").exit_code == 2
    expect run_command("shop top rating=1 --lookup-cost 0").exit_code == 2
  })
}

test "a brief top prints only the winners" with scenarios {
  with_shop(:small, () => {
    expect output_of("shop top rating=10 discount=1 -n 2 --brief")
      == "winner id=2 score=70\nwinner id=1 score=50\n"
  })
}

test "a request that doesn't fit the store is refused" with scenarios {
  with_shop(:small, () => {
    expect_error("shop create a", 1, "that folder isn't empty")
    expect_error(
      "new create id",
      1,
      "can't name a measure id: use letters, digits and _, but not id",
    )
    expect_error("none get 1", 1, "there's no store in that folder")
    expect_error("none remove 1", 1, "there's no store in that folder")
    expect_error("shop put 1 price=3", 1, "there's no measure named price")
    expect_error("shop put 1 rating=3 rating=4", 1, "the measure rating is named twice")
    expect_error("shop put 9 rating=3", 1, "product 9 is new, so it needs a value for discount")
    expect run_command("shop put 1 rating=4.5").exit_code == 2
    expect run_command("shop put 1 rating=9223372036854775808").exit_code == 2
  })
}

test "a file needs no final line ending, a product needs every measure, and a weight has 32 bits"
    with scenarios {
  on_machine([], () => {
    write_file("p.csv", "id,rating,discount\n1,48,10\n2,45,30\n3,30,0\n4,48,5\n-5,20,15")
    expect output_of("shop create rating discount") == ""
    expect output_of("shop load p.csv") == ""
    expect output_of("shop top rating=1 -n 2") == """
      winner id=1 score=48
      winner id=4 score=48
      bound unseen id=4 score=48
      bound seen none
      work reads=2/5 lookups=0

      """
    expect output_of("shop put 3 rating=49") == ""
    expect output_of("shop top rating=2 discount=-1 -n 9") == """
      winner id=3 score=98
      winner id=4 score=91
      winner id=1 score=86
      winner id=2 score=60
      winner id=-5 score=25
      bound unseen none
      bound seen none
      work reads=5/10 lookups=0

      """
    expect_error("shop put 6 rating=50", 1, "product 6 is new, so it needs a value for discount")
    too_heavy = run_command("shop top rating=2147483648")
    expect (too_heavy.exit_code, too_heavy.stdout) == (2, "") and too_heavy.stderr.contains("32")
    expect output_of("shop dump")
      == "id,rating,discount\n-5,20,15\n1,48,10\n2,45,30\n3,49,0\n4,48,5\n"
  })
}

test "an untidy CSV file loads, and scores may be huge or all 0" with scenarios {
  on_machine([], () => {
    expect output_of("depot create rating price --page-entries 3") == ""
    lines = "3,500,40\r\n\"1\",900,48\r\n\r\n2,9223372036854775807,45\r\n3,700,41\r\n-4,-20,10\r\n"
    expect run_command("depot load -", input: "id,price,rating\r\n{lines}") == CommandResult {}

    write_file("bad.csv", "id,price\n1,1\n3,2.5\n")
    refused = run_command("depot load bad.csv")
    expect (refused.exit_code, refused.stdout) == (1, "") and refused.stderr.contains("line 3")
    expect output_of("depot get 1") == "rating=48 price=900\n"

    expect output_of("depot top price=2147483647 rating=-1 -n 3 --lookup-cost 1 --brief") == """
      winner id=2 score=19807040619342712359383728084
      winner id=1 score=1932735282252
      winner id=3 score=1503238552859

      """
    expect output_of("depot top rating=0 --except id=1 --pin 3 -n 3 --brief")
      == "pinned id=3 score=0\nwinner id=-4 score=0\nwinner id=2 score=0\n"
    expect_error("depot create rating", 1, "that folder isn't empty")
    expect output_of("depot check") == "ok: 4 products\n"
  })
}
