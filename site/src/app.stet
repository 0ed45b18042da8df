import notices
import widgets/dialog
import widgets/toasts
import widgets/tooltips
import ./ending { Endings }
import ./journey
import ./keys
import ./names { motto_of, name_of }
import ./rules/course { Course }
import ./rules/notebook { Notebook }
import ./rules/walking
import ./sidebar { Sidebar }
import ./stage { Stage }
import ./trail { Trail }
import ./wanderer

// Nothing goes in the notebook but what a walk, a drag or a glide has reported.
claim before journey.cross(noted) {
  (any walking.walk returned walked { walked == noted })
    or (any walking.circle returned circled { circled == noted })
    or (any Course.advance returned flown { flown == noted })
}

claim never uses Notebook.cross except [journey.cross]

// Nothing swaps by itself, or gets round the check that the wanderer is at rest.
claim never uses Notebook.swap except [journey.swap]
claim never uses journey.swap except [wanderer.swap]

// The same goes for taking back a crossing.
claim never uses Notebook.take_back except [journey.take_back]
claim never uses journey.take_back except [wanderer.take_back]

// Start again only erases the notebook once the wanderer has agreed to that.
claim before journey.start_again() { dialog.confirm returned true }
claim never uses Notebook.start_again except [journey.start_again]

view Page() {
  <div
    class="page light"
    on.keydown={keys.press(event)}
    on.keydown.escape={wanderer.stop()}
    on.keyup={keys.release(event)}
  >
    <main>
      <Stage/>
      <hgroup class="whereabouts slip" aria-live="polite">
        <h2 id="here">{name_of(journey.here)}</h2>
        <p>{motto_of(journey.here)}</p>
      </hgroup>
      <Trail/>
      // Left to themselves, these would cover a phone's buttons, as when a save fails.
      <div class="notices">
        <notices.Notices class="slip"/><notices.Notices status class="slip"/>
      </div>
    </main>
    <Sidebar/>
    <Endings/>
    <dialog.ConfirmDialog/>
    <toasts.ToastList/>
    <tooltips.Tooltips/>
  </div>
}
