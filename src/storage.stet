// Keeps the office in a folder, so that the line outlasts the program.
import io
import json
import ./office { Office }

fn file_in(folder: Path) -> Path { "{folder}/office.json" }

// Returns none if nothing has been saved. A file that breaks one of Office's rules is refused.
pub fn load(folder: Path) -> Office? {
  // A line that was saved is read back as it was, and only a missing file means that there's none.
  claim every office: Office {
    every io.read(_, _) returned contents {
      if json.spells(contents, office) { succeeds and result == office }
    }
  }

  claim if succeeds and result is none { io.read failed io.Error { reason: :missing, .. } }

  bytes = io.read(file_in(folder)) catch io.Error { reason: :missing, .. } { return none }
  json.decode_saved<Office>(bytes)
}

pub type Storage {
  folder: Path,
  // What the file holds, or none after a failure, which may have left either version there.
  saved: Office?,
  // Why the latest save failed.
  pub readonly problem: Text? = none,
}
  claim (@saved is none) == (@problem is not none)

pub fn Storage.new(take folder: Path, take saved: Office) -> Storage { Storage { folder, saved } }

pub spec fn Storage.holds(self, office: Office) -> Bool { @saved == office }

// Saves the office if it has changed. Only the professor can read the file, since it has private
// questions in it.
pub fn Storage.save(edit self, office: Office) {
  // Unless there's a problem to show, this office has been written, now or by an earlier call.
  claim if @problem is none {
    @holds(office)
      and ((old self).holds(office)
        or any io.save_private(_, contents) returned _ { json.spells(contents, office) })
  }

  if @saved is some(saved) and saved == office { return }
  io.save_private(file_in(@folder), json.encode(office)) catch e {
    @saved = none
    @problem = "{e}"
    return
  }

  @saved = office
  @problem = none
}
