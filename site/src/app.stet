import browser
import widgets/dialog
import widgets/shortcuts
import widgets/toasts
import ./box/box { ScrapBox }
import ./job/job { Job }
import ./job/leftover { leftover }
import ./state/box_changes
import ./state/entries { end_entries_before_use }
import ./state/history
import ./state/studio
import ./views/arranging { Arranging }
import ./views/job_bar { JobBar }
import ./views/keys
import ./views/measuring { Measuring }
import ./views/printing { Printing }
import ./views/scrap_box { ScrapBoxSection }
import ./views/weighing { Weighing }

// Whichever button or key leads to them, these two are only for a job that's ready to saw.
claim before Window.print() { Job.can_be_sawn(_) returned true }
claim before leftover(sawn) { Job.can_be_sawn(sawn) returned true }

// An offcut's job gives way only to its leftover.
claim before box_changes.start_job(_) { leftover(_) returned _ }

// An offcut is removed, or the box replaced, only when she has agreed.
claim before ScrapBox.without_benched(_) { dialog.confirm(accept: "Remove it") returned true }
claim before box_changes.replace_box(_) { dialog.confirm(accept: "Replace it") returned true }

// No other file can put a whole box in its place, and so go round that question.
claim never uses history.make_step except [studio.commit, box_changes.commit_box]

// The old holes are cleared only when she says so.
claim before Job.without_holes(_) { dialog.confirm(accept: "Clear them") returned true }

view Page() {
  var listener = shortcuts.Listener()

  <div
    class="light"
    on.mount={end_entries_before_use(element)}
    on.keydown={if @listener.press(event, keys.everywhere) is some(action) { keys.run(action) }}
  >
    <main>
      <JobBar/>
      <Masthead/>
      if history.unreadable is some(what) {
        <p class="verdict troubled" role="alert">
          "Your saved {what} couldn't be read, so this is a sample."
        </p>
      }
      <ScrapBoxSection/>
      <NumberedSection
        number={1}
        title="Measure, and unroll"
        summary="Bent sheet stretches outside and crowds inside. Only its middle keeps its length, so patterns are measured there."
      >
        <Measuring/>
      </NumberedSection>
      <NumberedSection
        number={2}
        title="Fit them on your offcut"
        summary="Draw the scrap as it really is, old holes and all. Then slide and turn the patterns until each one has room."
      >
        <Arranging/>
      </NumberedSection>
      <NumberedSection
        number={3}
        title="See where the silver goes"
        summary="All of the offcut ends up in one of three places. Weights are worked out from its area, thickness and alloy."
      >
        <Weighing/>
      </NumberedSection>
      <NumberedSection
        number={4}
        title="Print, glue and saw"
        summary="The drawing prints at true size on one upright sheet of A4 or Letter."
      >
        <Printing/>
      </NumberedSection>
    </main>
    <toasts.ToastList/>
    <dialog.ConfirmDialog/>
  </div>
}

view Masthead() {
  <header class="masthead">
    <h1>"Saw Patterns for Silver Offcuts"</h1>
    <p>
      "Put the compasses away. Unroll a collet, a bezel, a band or a cuff, fit it onto the scrap you really have, and print a template at true size."
    </p>
  </header>
}

view NumberedSection(number: Int, title: Str, summary: Str, children: view()) {
  <section class="step" aria-label={title}>
    <hgroup>
      <h2><span class="step-number">"{number}"</span>" {title}"</h2>
      <p>{summary}</p>
    </hgroup>
    children()
  </section>
}
