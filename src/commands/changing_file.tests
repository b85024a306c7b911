// A load that sees its file change saves none of it (rule 9 in NOTES.md).
import server/scenarios { write_file }
import ./helpers/folders { copy_store, files_of, remove_all }
import ./helpers/shops { with_shop }
import ./helpers/interruptions { at_each_operation, outcome_alone }

// Each is a later version of a feed in which every value was 1999.
type Export = same_size | longer | shorter | malformed | malformed_header

fn feed_of(value: Str, count: Int = 600) -> Text {
  "id,rating,discount\n{List.filled_by(count, id => "{id},{value},{value}\n").join("")}"
}

fn Export.text(self) -> Text {
  match self {
    :same_size => feed_of("2000")
    :longer => feed_of("1999", 700)
    :shorter => feed_of("20")
    :malformed => feed_of("none")
    :malformed_header => feed_of("2000").replace("id", "no")
  }
}

// The feed is long enough to take several reads.
test "whenever its file is rewritten, a load takes one version whole or saves nothing"
    with scenarios {
  set_time_limit(120s)
  (first, second) = (feed_of("1999"), each(Export.all).text())
  (before, after) = each((first, second), (second, first))
  with_shop(:small, () => {
    undisturbed = [before, after].map(version => {
      write_file("feed.csv", version)
      outcome_alone("shop", "load feed.csv")
    })

    var refusals = 0
    at_each_operation(
      "live load feed.csv",
      () => {
        remove_all(["live"])
        copy_store("shop", "live")
        write_file("feed.csv", before)
      },
      () => write_file("feed.csv", after),
      (result, _) => {
        if result.exit_code == 3 {
          expect result.stderr.contains("feed.csv") and files_of("live") == files_of("shop")
          refusals += 1
        } else {
          expect undisturbed.has((result, files_of("live")))
        }
      },
    )

    expect refusals > 1
  })
}
