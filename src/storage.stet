// Keeps the office in a folder, so that the line outlasts the program.
import io
import json
import ./office { Office }

fn file_in(folder: Path) -> Path { "{folder}/office.json" }

// Returns none if nothing has been saved. A file that breaks one of Office's rules is refused.
pub fn load(folder: Path) -> Office? {
  bytes = io.read(file_in(folder)) catch io.Error { reason: :missing, .. } { return none }
  json.decode_saved<Office>(bytes)
}

pub type Storage {
  folder: Path,
  // What the file holds, or none after a failure, which may have left either version there.
  saved: Office?,
  // Why the latest save failed.
  pub readonly problem: Text? = none,
}

pub fn Storage.new(take folder: Path, take saved: Office) -> Storage { Storage { folder, saved } }

// Saves the office if it has changed. Only the professor can read the file, since it has private
// questions in it.
pub fn Storage.save(edit self, office: Office) {
  if @saved is some(saved) and saved == office { return }
  io.save_private(file_in(@folder), json.encode(office)) catch e {
    @saved = none
    @problem = "{e}"
    return
  }

  @saved = office
  @problem = none
}
