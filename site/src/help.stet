// How to play.
import icons { Icon }
import widgets/dialog
import widgets/shortcuts
import ./controls
import ./flight { Arc }

pub view Help(on.close) {
  <dialog.Dialog class="help" aria-label="How to play" on.close={on.close()}>
    <h2 tabindex="-1" autofocus>"How to play"</h2>
    <ol>
      <li>
        <b>"Press on the street to pause. "</b>
        "Drag the blue pin to where you'd throw if the float were standing still."
      </li>
      <li>
        <b>"Allow for the float. "</b>
        "The gold beads show its drift, and the red thread shows the flight. "
        "Later streets show less of both."
      </li>
      <li>
        <b>"Watch the top hats. "</b>
        "They run for anything near them. Lob a decoy to one side, pause again once they've "
        "gone for it, and dart a favor to the child."
      </li>
    </ol>
    <p>
      "A favor goes to the first free hand that can reach it, and nobody holds more than two. "
      "If one reaches the ground, the nearest person with a free hand scoops it up, so long as "
      "it's within 0.75 m of their feet. "
      "You score one point for each person pleased, so a second catch adds nothing."
    </p>
    <ul class="legend" aria-label="Kinds of throw">
      for arc in Arc.all { <li><b>"{arc.label}. "</b>{arc.hint}</li> }
    </ul>
    <ul class="legend tools" aria-label="Buttons above the street">
      <li><Icon name={icons.arrow_left}/>" All streets"</li>
      <li><Icon name={icons.volume_2}/>" Turn sound off or on"</li>
      <li><Icon name={icons.circle_question_mark}/>" How to play"</li>
    </ul>
    <shortcuts.Sheet class="keys" commands={controls.commands}/>
    <p>
      "Space presses a button that you've reached by Tab, as Enter does. It goes back to pausing "
      "and throwing once you click or tap any button, press on the street or ride on, until the "
      "next Tab."
    </p>
    <p>
      <b>"Numbered streets. "</b>
      "Type a number from 1 to 999 on the menu's last card, and press Ride. A number is the same "
      "street for everyone, so you can compare scores. They get harder at 100, and again at 500."
    </p>
    <p>
      <b>"Show me how. "</b>
      "At any ending, the seamstress will ride that street by herself and please everyone, "
      "stopping to show each throw. Hold (Space) stops her until you go on, and Stop watching "
      "(Escape) returns to your ending. Your best scores and your picture stay as they were."
    </p>
    <p>"Press a crowd picture to enlarge it, and Close or Escape to return."</p>
    <footer><button class="primary" on.click={on.close()}>"Got it"</button></footer>
  </dialog.Dialog>
}
