// The whole box as one file.
import json { Json }
import ../common/refusal { Refusal }
import ../geometry/vec { mm }
import ../job/job { Job, Piece, Placement }
import ../patterns/measure { Measure }
import ./box { Name, Offcut, ScrapBox, OffcutId, are_alike }

// A file has no ids, so an offcut that's opened never takes over another's photo.
data SavedOffcut { name: Name, job: Job }
data Backup { offcuts: List<SavedOffcut>, bench: Int }
Backup is Json { is_saved = true }

pub fn backup_of(box: ScrapBox) -> Text { json.encode(packed(box)) }

// The offcuts get new ids, which begin with `batch`.
pub fn box_in(file: Str, batch: OffcutId) -> ScrapBox { unpacked(decoded(file), batch) }

spec fn have_the_same_contents(box: ScrapBox, backup: Backup) -> Bool {
  box.bench == backup.bench
    and box.offcuts.size == backup.offcuts.size
    and every i, offcut in box.offcuts {
      offcut.name == backup.offcuts[i].name and identical(offcut.job, backup.offcuts[i].job)
    }
}

fn packed(box: ScrapBox) -> Backup {
  claim have_the_same_contents(box, result)

  offcuts = box.offcuts.map(offcut => SavedOffcut { name: offcut.name, job: offcut.job })
  Backup { offcuts, bench: box.bench }
}

fn decoded(file: Str) -> Backup {
  json.decode_saved<Backup>(file) catch error { fail Refusal { reason: reason_for(error) } }
}

// What reading a Backup doesn't check by itself.
spec fn keeps_the_rules(backup: Backup) -> Bool {
  1 <= backup.offcuts.size <= 24
    and 0 <= backup.bench < backup.offcuts.size
    and every i, one in backup.offcuts {
      (every piece in one.job.pieces { stray_measure(piece) is none })
        and every j, other in backup.offcuts { i == j or not are_alike(one.name, other.name) }
    }
}

fn unpacked(backup: Backup, batch: OffcutId) -> ScrapBox {
  claim succeeds == keeps_the_rules(backup)
  claim if succeeds { have_the_same_contents(result, backup) }

  for done, saved in backup.offcuts {
    invariant every i in 0..done {
      every piece in backup.offcuts[i].job.pieces { stray_measure(piece) is none }
    }

    check_pieces(saved)
  }

  offcuts = List.filled_by(backup.offcuts.size, i => Offcut {
    id: "{batch}/{i}",
    name: backup.offcuts[i].name,
    job: backup.offcuts[i].job,
  })

  ScrapBox.holding(offcuts, backup.bench)
}

fn check_pieces(saved: SavedOffcut) {
  claim succeeds == every piece in saved.job.pieces { stray_measure(piece) is none }

  for piece in saved.job.pieces {
    if stray_measure(piece) is some(measure) {
      fail Refusal { reason: "{measure.refusal().reason} See {piece.letter()} on {saved.name}." }
    }
  }
}

// A Piece's own rule leaves out its place, and the measurements of stone shapes that aren't on
// show.
fn stray_measure(piece: Piece) -> Measure? {
  Placement { at, degrees } = piece.placement
  if not Measure.across.allows(mm(at.x)) { return :across }
  if not Measure.down.allows(mm(at.y)) { return :down }
  if not Measure.turn.allows(degrees) { return :turn }
  Measure.all.first_where(it => piece.design.sizes.get(it) is some(size) and not it.allows(size))
}

fn reason_for(error: json.Error) -> Text {
  if error.has_own_message() { return "{error.reason} See {error.path}." }
  if error.path.starts_with("offcuts[") { return "It has a mistake at {error}." }
  "It isn't a saved box, or it has been cut short."
}

proof fn a_copy_is_the_same_job(again: Job, given: Job) {
  require json.is_copy(again, given)
  claim identical(again, given)

  maps_go_by_entries()
  prove identical(again.silhouette, given.silhouette)
  prove every i, piece in given.pieces { identical(again.pieces[i], piece) }
}

proof fn a_backup_reads_back(backup: Backup) {
  claim decoded(json.encode(backup)) returns again and identical(again, backup)

  if decoded(json.encode(backup)) returns again {
    prove every i, saved in backup.offcuts { identical(again.offcuts[i], saved) } by {
      a_copy_is_the_same_job(again.offcuts[i].job, saved.job)
    }
  }
}

// That the page itself never makes a stray measure is only tested.
pub proof fn a_box_opens_as_it_was_saved(box: ScrapBox, batch: OffcutId) {
  require every offcut in box.offcuts {
    every piece in offcut.job.pieces { stray_measure(piece) is none }
  }

  claim box_in(backup_of(box), batch) returns opened
    and opened.bench == box.bench
    and opened.offcuts.size == box.offcuts.size
    and every i, offcut in box.offcuts {
      opened.offcuts[i].name == offcut.name and identical(opened.offcuts[i].job, offcut.job)
    }

  a_backup_reads_back(packed(box))
}
