// The whole box as one file.
import json { Json }
import ../geometry/vec { mm }
import ../job/job { Job, Piece }
import ../patterns/measure { Measure, Refusal }
import ./box { Name, Scrap, ScrapBox, ScrapId }

// A file has no ids, so an offcut that's opened never takes over another's photo.
data Entry { name: Name, job: Job }
data Backup { offcuts: List<Entry>, bench: Int }
Backup is Json { is_saved = true }

pub fn backup_of(box: ScrapBox) -> Text {
  offcuts = box.scraps.map(scrap => Entry { name: scrap.name, job: scrap.job })
  json.encode(Backup { offcuts, bench: box.bench })
}

// The offcuts get new ids, which begin with `batch`.
pub fn box_in(file: Str, batch: ScrapId) -> ScrapBox {
  Backup { offcuts, bench } = json.decode_saved<Backup>(file) catch error {
    fail Refusal { reason: reason_for(error) }
  }

  for entry in offcuts {
    for piece in entry.job.pieces {
      if stray_measure(piece) is some(measure) {
        fail Refusal { reason: "{measure.refusal().reason} See {piece.letter()} on {entry.name}." }
      }
    }
  }

  scraps = List.filled_by(offcuts.size, i => Scrap {
    id: "{batch}/{i}",
    name: offcuts[i].name,
    job: offcuts[i].job,
  })

  ScrapBox.holding(scraps, bench)
}

// A Piece's own rule leaves out its place, and the measurements of stone shapes that aren't on
// show.
fn stray_measure(piece: Piece) -> Measure? {
  if not Measure.across.allows(mm(piece.placement.at.x)) { return :across }
  if not Measure.down.allows(mm(piece.placement.at.y)) { return :down }
  if not Measure.turn.allows(piece.placement.degrees) { return :turn }
  for measure, size in piece.design.sizes {
    if not measure.allows(size) { return measure }
  }

  none
}

fn reason_for(error: json.Error) -> Text {
  if error.has_own_message() { return "{error.reason} See {error.path}." }
  if error.path.starts_with("offcuts[") { return "It has a mistake at {error}." }
  "It isn't a saved box, or it has been cut short."
}
