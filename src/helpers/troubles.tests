// What a test can make go wrong with the plan's folder.
import io
import server/scenarios { main_host, remove_file, set_disk_fault, write_file }

// The first four happen to one file. `folder_away` is as if the folder's drive had dropped out.
pub type Trouble =
  | denied
  | removed
  | replaced
  | folder_in_its_place
  | disk_full
  | failing_after(syncs: Size)
  | folder_away

// The others leave every file as it was, once they're mended.
pub fn Trouble.changes_file(self) -> Bool { self is :removed | :replaced | :folder_in_its_place }

// Unless it's `optional`, a test fails if nothing runs into a full or failing disk.
pub fn cause(trouble: Trouble, file: Str = "plan.json", optional: Bool = false) {
  path = "site/{file}"
  match trouble {
    :denied => main_host().edit_disk((edit disk) => disk.denied.push(path))
    :removed => remove_file(path)
    :replaced => write_file(path, "theirs")
    :folder_in_its_place => {
      remove_file(path)
      write_file("{path}/in-the-way", "")
    }
    :disk_full => set_disk_fault(:full, optional)
    :failing_after(syncs) => set_disk_fault(:error_after(syncs), optional)
    :folder_away => io.rename("site", "away")
  }
}

// If the trouble changed the file, this leaves its name free.
pub fn mend(trouble: Trouble, file: Str = "plan.json") {
  path = "site/{file}"
  match trouble {
    :denied => main_host().edit_disk((edit disk) => disk.denied.retain(other => other != path))
    :removed => {}
    :replaced => remove_file(path)
    :folder_in_its_place => main_host().edit_disk((edit disk) => {
      _ = disk.files.swap_remove("{path}/in-the-way")
      _ = disk.folders.swap_remove(path)
    })
    :disk_full | :failing_after(_) => set_disk_fault(:ok)
    :folder_away => io.rename("away", "site")
  }
}
