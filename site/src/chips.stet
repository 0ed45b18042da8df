// A list of crossings, as a row of colored chips.
import ./rules/worlds { Opening }

pub view Chips(openings: [Opening]) {
  <span class="route">
    for i, opening in openings key i {
      <span class="crossing hoop-{opening.hoop.name} half-{opening.half.name}">
        {opening.title()}
      </span>
      " "
    }
  </span>
}
