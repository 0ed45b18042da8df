import widgets/toasts
import widgets/tooltips
import ./journey
import ./keys
import ./names { motto_of, name_of }
import ./sidebar { Sidebar }
import ./stage { Stage }
import ./trail { Trail }
import ./wanderer

view Page() {
  <div
    class="page light"
    on.keydown={keys.press(event)}
    on.keydown.escape={wanderer.stop()}
    on.keyup={keys.release(event)}
  >
    <main>
      <Stage/>
      <hgroup class="whereabouts slip" aria-live="polite">
        <h2 id="here">{name_of(journey.here)}</h2>
        <p>{motto_of(journey.here)}</p>
      </hgroup>
      <Trail/>
    </main>
    <Sidebar/>
    <toasts.ToastList/>
    <tooltips.Tooltips/>
  </div>
}
