import ../geometry/vec { Vec }
import ../job/job { Piece, Placement, Sheet }
import ../job/leftover { leftover }
import ../job/samples { Sample }
import ../job/silhouette { Hole }
import ../patterns/design { Cut, Kind }
import ../patterns/measure { Measure }
import ../testing/boxes { box_of, four_offcuts }
import ../testing/designs { Percent, entered, share_of }

fn contents(box: ScrapBox) -> (List<(Name, Job)>, Int) {
  (box.offcuts.map(offcut => (offcut.name, offcut.job)), box.bench)
}

test "a box opens as it was saved, and saves again to the same text" (
  kind: Kind,
  cut: Cut,
  next_cut: Cut,
  shares: [Percent; 6],
  place: (i16, i16, i16),
  name: Text,
) {
  first = entered(kind, cut, shares)
  piece = Piece {
    id: 5,
    design: first.recut(next_cut) catch Refusal(_) { first },
    placement: Placement(Vec(F64(place.0), F64(place.1)) / 7.0, F64(place.2) / 7.0),
  }

  sheet = Sheet { alloy: :argentium, thickness: share_of(:thickness, shares[0]) }
  var box = box_of([
    ("Sawn", leftover(Sample.wedding.job())),
    ("“Hers”", Job { ..Sample.suite.job(), sheet, pieces: [piece] }),
  ]).with_bench(1)
  box = box.renamed(name) catch Refusal(_) { box }
  opened = box_in(backup_of(box), "new")
  expect contents(opened) == contents(box) and backup_of(opened) == backup_of(box)
}

// These are written out, so that no renaming in the code can change what she has saved.
test "a box keeps its form, in the browser and in its file" {
  job = `{"sheet":{"alloy":"sterling","thickness":0.8,"kerf":0.3,"filing":0.3},"offcut":{"outline":[{"x":0,"y":0},{"x":80000,"y":0},{"x":80000,"y":50000},{"x":0,"y":50000}],"holes":[{"round":[{"x":40000,"y":25000},10]}]},"pieces":[]}`
  stored = `{"scraps":[{"id":"first","name":"Offcut 1","job":` + job + `}],"bench":0}`
  file = `{"offcuts":[{"name":"Offcut 1","job":` + job + `}],"bench":0}`
  box = ScrapBox(Sample.blank.job().with_hole(Hole.punched(Vec(40.0, 25.0), 10.0)))
  expect json.encode(box) == stored and json.try_decode<ScrapBox>(stored) == box
  expect backup_of(box) == file and contents(box_in(file, "new")) == contents(box)
}

fn refusal_of(file: Str) -> Text {
  _ = box_in(file, "new") catch refusal { return refusal.reason }
  "It opened."
}

test "a file that isn't a box is refused" {
  saved = backup_of(four_offcuts())
  file = each<Text>(
    "",
    "[]",
    "\{}",
    "a shopping list",
    saved.first_bytes(saved.size / 2),
    json.encode(Sample.blank.job()),
  )
  expect refusal_of(file) == "It isn't a saved box, or it has been cut short."
}

test "a box of 1 to 24 offcuts opens, and no other" {
  count = each(0, 1, 24, 25)
  offcuts = List.filled_by(count, i => SavedOffcut { name: "Scrap {i}", job: Sample.blank.job() })
  expect refusal_of(json.encode(Backup { offcuts, bench: 0 }))
    == if count is 1 | 24 {
      "It opened."
    } else {
      "A box holds 1 to 24 offcuts, and it has {count}."
    }
}

test "a file that breaks any rule for entries is refused, with that rule" {
  outline = "An outline needs at least three corners, and can't cross or touch itself."
  piece = "A piece has a measurement that's out of range, or couldn't be formed."
  name = "A name has to be 1 to 40 characters, with no space at either end."
  (sound, damaged, reason) = each<(Text, Text, Text)>(
    (`"thickness":0.8`, `"thickness":9`, Measure.thickness.refusal().reason),
    (`"thickness":0.8`, `"thickness":"NaN"`, Measure.thickness.refusal().reason),
    (`"kerf":0.3`, `"kerf":0.09`, Measure.kerf.refusal().reason),
    (`"filing":0.3`, `"filing":1.51`, Measure.filing.refusal().reason),
    (`"x":46000`, `"x":500001`, Measure.across.refusal().reason),
    (`"y":66500`, `"y":-500001`, Measure.down.refusal().reason),
    (`"degrees":349`, `"degrees":361`, Measure.turn.refusal().reason),
    (`"degrees":349`, `"degrees":"Infinity"`, Measure.turn.refusal().reason),
    ("},19]", "},101]", Measure.hole.refusal().reason),
    (`"x":122000,"y":40000`, `"x":122000,"y":-1`, outline),
    (`"x":86000,"y":39000`, `"x":60000,"y":35000`, outline),
    (`"x":148000`, `"x":210001`, "An offcut can be up to 210 × 160 mm."),
    ("17.32", "30.01", piece),
    (`["height",6]`, `["height",18]`, piece),
    (`["height",6]`, `["height",6],["stone_diameter",51]`, Measure.stone_diameter.refusal().reason),
    (`"id":2`, `"id":1`, "Two pieces on one offcut can't have the same letter."),
    (`"id":2`, `"id":12`, "It has a mistake at \"offcuts[0].job.pieces[2].id\""),
    ("sterling", "gold", "It has a mistake at \"offcuts[0].job.sheet.alloy\""),
    ("thickness", "thicknes", "It has a mistake at \"offcuts[0].job.sheet"),
    ("Spare", "", name),
    ("Spare", "Spare ", name),
    ("Spare", "x".repeat(41), name),
    ("Spare", "SUITE", "Two offcuts are called “SUITE”."),
    (`"bench":0`, `"bench":2`, "The offcut that it puts on the bench isn't in it."),
  )
  saved = backup_of(box_of([("Suite", Sample.suite.job()), ("Spare", Sample.blank.job())]))
  expect refusal_of(saved.replace(sound, damaged)).starts_with(reason)
}
