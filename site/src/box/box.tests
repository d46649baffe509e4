import ../job/samples { Sample }
import ../testing/boxes { four_offcuts }

fn names(box: ScrapBox) -> List<Text> { box.offcuts.map(offcut => "{offcut.name}") }
fn with_blank(box: ScrapBox, id: Text) -> ScrapBox { box.with_offcut(id, Sample.blank.job()) }

test "a new offcut takes the lowest number that's free, in any case" {
  var box = with_blank(with_blank(ScrapBox(Sample.blank.job()), "b"), "c").renamed("OFFCUT 3")
  box = with_blank(with_blank(box.with_bench(1).renamed("Offcut 02"), "d"), "e")
  expect names(box) == ["Offcut 1", "Offcut 02", "OFFCUT 3", "Offcut 2", "Offcut 4"]
}

test "a name is trimmed, and counted in characters" {
  (typed, name) = each<(Text, Text)>(
    ("\u{a0} Oval\t", "Oval"),
    ("x", "x"),
    (" {"é".repeat(40)} ", "é".repeat(40)),
    ("THIN FINE", "THIN FINE"),
  )
  expect names(four_offcuts().renamed(typed)) == [name, "Big sheet", "Short strip", "Heavy strip"]
}

test "a name that's empty, too long or another offcut's is refused" {
  box = four_offcuts().renamed("Écaille").with_bench(1)
  expect box.renamed(each<Text>("", "   ", "\u{3000}", "x".repeat(41))) fails Refusal {
    reason: "A name has to be 1 to 40 characters.",
  }

  expect box.renamed(each(" éCAILLE ", "E\u{301}caille")) fails Refusal {
    reason: "Another offcut is already called “Écaille”.",
  }
}

test "once an offcut is removed, the bench takes the first" {
  box = four_offcuts().with_bench(2).without_benched()
  expect names(box) == ["Thin fine", "Big sheet", "Heavy strip"] and box.bench == 0
}

test "a saved box that breaks a rule can't be read" {
  saved = json.encode(four_offcuts())
  expect json.try_decode<ScrapBox>(saved) == four_offcuts()
  (sound, damaged) = each(
    (`"bench":0`, `"bench":4`),
    (`"name":"Big sheet"`, `"name":"thin fine"`),
    (`"name":"Big sheet"`, `"name":"Big sheet "`),
    (`"id":"Big sheet"`, `"id":"first"`),
  )
  expect json.try_decode<ScrapBox>(saved.replace(sound, damaged)) is none
}
