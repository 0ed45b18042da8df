// The notebook's page of instructions.

pub view Guide() {
  <h3>"Getting about"</h3>
  <dl>
    <dt>"Click or tap"</dt>
    <dd>"Glide into a view, stroll to a place on the ground, or swap at the pedestal"</dd>
    <dt>"Drag"</dt>
    <dd>"Circle the hoops"</dd>
    <dt>"Scroll or pinch"</dt>
    <dd>"Walk forward or back"</dd>
    <dt><kbd>"W"</kbd><kbd>"A"</kbd><kbd>"S"</kbd><kbd>"D"</kbd></dt>
    <dd>"Walk"</dd>
    <dt><kbd>"Q"</kbd><kbd>"E"</kbd> " or " <kbd>"←"</kbd><kbd>"→"</kbd></dt>
    <dd>"Turn"</dd>
    <dt><kbd>"R"</kbd><kbd>"F"</kbd></dt>
    <dd>"Look up or down"</dd>
    <dt><kbd>"Enter"</kbd> " or " <kbd>"Space"</kbd></dt>
    <dd>"With the focus on the picture, do what a click at its middle does"</dd>
    <dt><kbd>"Esc"</kbd></dt>
    <dd>"Stop a glide"</dd>
  </dl>
  <h3>"A wrong turn"</h3>
  <p>
    <b>"Take it back"</b>
    " undoes your latest crossing. You're back in the garden that you came from, the crossing comes off your counts, and anything that it found is forgotten. You can take back three in a row, but none from before a reload, Start again, a new muddle or a change in another tab."
  </p>
  <p>
    "It waits until you've landed. Any swap ends what can be taken back, whether you take a keepsake, put one down or exchange two. Later crossings can be taken back, as far as that swap."
  </p>
  <h3>"The keepsakes"</h3>
  <p>
    "Each garden owns a keepsake, and all sixteen are on the wrong pedestals. Take each one back to its garden, where it stays for good."
  </p>
  <p>
    "You can carry one at a time. The swap button exchanges it with what lies here, wherever you stand, and so does a click on this garden's pedestal. Through an opening you can see what lies on another garden's."
  </p>
  <p>
    "Every crossing counts, from your first taking to your last return, unless you take it back. For a perfect count, always carry a keepsake straight to its garden, by a shortest way. Hints will show you one. Once they're all back, you can muddle them again."
  </p>
  <h3>"How the hoops work"</h3>
  <p>
    "No two hoops are linked, yet the three can't be pulled apart. Each is cut by another into a low opening, which you can walk through, and a high one, which takes a glide."
  </p>
  <p>
    "Order matters. Low Gold and then low Ruby doesn't lead where low Ruby and then low Gold does."
  </p>
  <p>
    "You can't get lost. Make the same crossings in reverse, from either side, and you'll be back where you began."
  </p>
}
