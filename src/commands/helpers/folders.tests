// Reads, copies and removes a store's files on the simulated machine.
import file_details
import io
import system
import server/scenarios { main_host, write_file }

// Each file's name and contents.
pub type Files = List<(Text, List<u8>)>

pub fn files_of(folder: Str) -> Files {
  main_host().run_function(() => {
    path = system.any_path(folder)
    io.list_names(path).map(name => (copy name, io.read("{path}/{name}")))
  })
}

// Does what `cp -al` and then `sync` do.
pub fn link_store(from: Str, to: Str) {
  main_host().run_function(() => {
    io.make_folders("./{to}")
    for name in io.list_names("./{from}") {
      file_details.make_hard_link("./{from}/{name}", "./{to}/{name}")
    }

    io.sync("./{to}")
  })
}

pub fn copy_store(from: Str, to: Str) {
  for (name, data) in files_of(from) { write_file("{to}/{name}", data) }
}

pub fn remove_all(names: [Str]) {
  main_host().run_function(() => for name in names { io.remove_tree("./{name}") })
}
