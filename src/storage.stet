// Keeps the family's record in a folder, from one evening to the next.
import io
import json
import ./family { Family }

pub fn record_path(folder: Path) -> Path { "{folder}/family.json" }

// A record that can't be read is a failure, since starting afresh would overwrite it.
pub fn load(folder: Path) -> Family {
  claim if succeeds {
    json.decode_saved<Family> returned result or io.read failed io.Error { reason: :missing, .. }
  }

  saved = io.read(record_path(folder)) catch io.Error { reason: :missing, .. } { return Family {} }
  json.decode_saved<Family>(saved)
}

pub fn save(folder: Path, family: Family) {
  claim if succeeds { io.save returned _ }
  claim before io.save(_, bytes) { json.try_decode<Family>(bytes) == family }

  io.save(record_path(folder), json.encode(family))
}
