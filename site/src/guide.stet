// The notebook's page of instructions.

pub view Guide() {
  <h3>"Getting about"</h3>
  <dl>
    <dt>"Click or tap"</dt>
    <dd>"Glide into a view, or stroll to a place on the ground"</dd>
    <dt>"Drag"</dt>
    <dd>"Circle the hoops"</dd>
    <dt>"Scroll or pinch"</dt>
    <dd>"Walk forward or back"</dd>
    <dt><kbd>"W"</kbd><kbd>"A"</kbd><kbd>"S"</kbd><kbd>"D"</kbd></dt>
    <dd>"Walk"</dd>
    <dt><kbd>"Q"</kbd><kbd>"E"</kbd> " or " <kbd>"←"</kbd><kbd>"→"</kbd></dt>
    <dd>"Turn"</dd>
    <dt><kbd>"R"</kbd><kbd>"F"</kbd></dt>
    <dd>"Look up or down"</dd>
    <dt><kbd>"Enter"</kbd> " or " <kbd>"Space"</kbd></dt>
    <dd>"With the focus on the picture, go to what's in its middle"</dd>
    <dt><kbd>"Esc"</kbd></dt>
    <dd>"Stop a glide"</dd>
  </dl>
  <h3>"How the hoops work"</h3>
  <p>
    "No two hoops are linked, yet the three can't be pulled apart. Each is cut by another into a low opening, which you can walk through, and a high one, which takes a glide."
  </p>
  <p>
    "Order matters. Low Gold and then low Ruby doesn't lead where low Ruby and then low Gold does."
  </p>
  <p>
    "You can't get lost. Make the same crossings in reverse, from either side, and you'll be back where you began."
  </p>
}
