import ../job/samples { Sample }
import ../testing/boxes { four_offcuts }

type Move = choose(u8) | add | rename | remove | undo | redo

test "Undo gives the box as its step found it, and Redo as it left it" (moves: [Move; 24]) {
  var box = four_offcuts()
  var steps = UndoSteps(box)
  var done = List<(ScrapBox, ScrapBox)>()
  var undone = List<(ScrapBox, ScrapBox)>()
  for i, move in moves {
    before = copy box
    match move {
      :choose(place) => box = box.with_bench(Int(place) % box.offcuts.size)
      :add => if not box.is_full() { box = box.with_offcut("{i}", Sample.blank.job()) }
      :rename => box = box.renamed("Name {i}")
      :remove => if box.offcuts.size > 1 { box = box.without_benched() }
      :undo => {
        step = done.pop()
        expect steps.back() == step.map(it => it.0)
        if step is some(it) {
          box = it.0
          undone.push(it)
        }
      }
      :redo => {
        step = undone.pop()
        expect steps.forward() == step.map(it => it.1)
        if step is some(it) {
          box = it.1
          done.push(it)
        }
      }
    }

    if move is :add | :rename | :remove and box != before {
      steps.record(before, box)
      done.push((before, box))
      undone.clear()
    }

    expect steps.lead_to(box)
  }
}
