import widgets/dialog
import widgets/toasts
import widgets/tooltips
import ./ending { Ending }
import ./journey
import ./keys
import ./names { motto_of, name_of }
import ./sidebar { Sidebar }
import ./stage { Stage }
import ./trail { Trail }
import ./wanderer

view Page() {
  <div
    class="page light"
    on.keydown={keys.press(event)}
    on.keydown.escape={wanderer.stop()}
    on.keyup={keys.release(event)}
  >
    <main>
      <Stage/>
      <hgroup class="whereabouts slip" aria-live="polite">
        <h2 id="here">{name_of(journey.here)}</h2>
        <p>{motto_of(journey.here)}</p>
      </hgroup>
      <Trail/>
    </main>
    <Sidebar/>
    if journey.is_celebrating
        and journey.here == :home
        and wanderer.is_at_rest
        and journey.book.finished_in is some(count) {
      <Ending crossing_count={count}/>
    }
    <dialog.ConfirmDialog/>
    <toasts.ToastList/>
    <tooltips.Tooltips/>
  </div>
}
