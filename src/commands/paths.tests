// Every spelling of a folder's name leads to the same store.
import file_details
import io
import server/scenarios { CommandResult, main_host, write_file }
import ../main { expect_error, on_machine, output_of, run_on }
import ./helpers/folders { Files, copy_store, files_of, remove_all }
import ./helpers/shops { every_command, with_shop }

const spellings: List<Text> = [
  "place/.",
  "place/",
  "place/./",
  "place//.",
  "./place/./.",
  "shop/../place/.",
]

// What has the name `place` before a command runs.
type Occupant = nothing | empty_folder | store | link_to_store

// Runs the command on a fresh `place`. Returns its result, and the files that are then there.
fn outcome_at(occupant: Occupant, spelling: Str, command: Str) -> (CommandResult, Files?) {
  remove_all(["place", "target"])
  match occupant {
    :nothing => {}
    :empty_folder => main_host().run_function(() => io.make_folders("place"))
    :store => copy_store("shop", "place")
    :link_to_store => {
      copy_store("shop", "target")
      main_host().run_function(() => file_details.make_symlink("target", "place"))
    }
  }

  result = run_on(spelling, command)
  (
    result,
    if main_host().run_function(() => io.exists("place")) { files_of("place") } else { none },
  )
}

test "a store can be created and edited by a name that ends in a dot" with scenarios {
  on_machine([], () => {
    header = "id,rating,discount,in_stock\n"
    lines = "1,48,10,1\n2,45,30,1\n3,50,40,1\n4,40,5,1\n5,10,0,1\n6,30,20,1\n"
    write_file("p.csv", "{header}{lines}")
    expect output_of("outlet/. create rating discount in_stock") == ""
    expect output_of("outlet/. load p.csv") == ""
    expect output_of("outlet/. put 3 in_stock=0") == ""
    expect output_of("./outlet/./. remove 2 99") == "removed 1 product\n"
    expect output_of("outlet/. compact") == ""
    expect output_of("outlet dump")
      == "{header}1,48,10,1\n3,50,40,0\n4,40,5,1\n5,10,0,1\n6,30,20,1\n"
    expect output_of("outlet/. top rating=3 discount=2 --where in_stock=1 --pin 3,5 -n 3 --brief")
      == "pinned id=5 score=30\nwinner id=1 score=164\nwinner id=4 score=130\n"
    expect_error("nowhere/. put 1 rating=1", 1, "there's no store in that folder")
  })
}

test "a command does the same however its folder's name is spelled" with scenarios {
  set_time_limit(120s)
  (occupant, command) = (each(Occupant.all), each(every_command()))
  with_shop(:layered, () => {
    expected = outcome_at(occupant, "place", command)
    for spelling in spellings { expect outcome_at(occupant, spelling, command) == expected }
  })
}
