// The help sheet, and the keyboard shortcuts that it lists.
import widgets/dialog
import widgets/shortcuts { Command }

pub type Shortcut = measure | bend | fit | undo | redo | help

pub const commands: List<Command<Shortcut>> = [
  Command { id: :measure, label: "Measure the wall", keys: "m" },
  Command { id: :bend, label: "Go to the bench", keys: "b" },
  Command { id: :fit, label: "Try the pipe on the wall", keys: "t" },
  Command { id: :undo, label: "Undo", keys: "mod+z" },
  Command { id: :redo, label: "Redo", keys: "mod+shift+z" },
  Command { id: :help, label: "Show this help", keys: "?" },
]

pub view Help(on.close) {
  <dialog.Dialog aria-label="How the bench works" on.close={on.close()}>
    <h2 tabindex="-1" autofocus>"How the bench works"</h2>
    <p>
      "Each job gives you ten feet of half-inch conduit to run between two boxes. Measure the wall, mark and bend the pipe, cut it to length, and try it."
    </p>
    <ul>
      <li>
        <b>"The arrow"</b>
        " starts a curve at your mark. The curve grows away from the end that the hook faces."
      </li>
      <li><b>"The notch"</b>" centers a 45° curve on your mark."</li>
      <li><b>"The star"</b>" lands the back of a 90 where your mark was."</li>
      <li><b>"Roll"</b>" turns the pipe clockwise, as seen from its red end."</li>
      <li>
        <b>"Springback"</b>" costs 1° on a pull of up to 35°, 2° up to 70°, and 3° past that."
      </li>
    </ul>
    <p>
      `Any shape passes if it ends within 1/2" and 5° of the second knockout, touches nothing, and stays within the job's bend allowance. It's tried from both boxes and every way round.`
    </p>
    <p>
      <b>"Each job has 100 walls,"</b>
      " and a number gives the same wall in every browser. Open any from the chart, where the arrow keys move, or press Fresh wall for the next one with no tape reading, mark, cut, help or pass. Each wall keeps its own pipe, readings and record, and each tab its own open wall. The numbers are worked from that wall's tape readings, to the nearest sixteenth."
    </p>
    <p>
      <b>"To pass a wall unaided,"</b>
      " pass it before you open its numbers or see a debrief, which every failed trial shows. Nothing takes that help back, but help after a pass costs nothing. The tape, the rules of thumb, Undo and a new stick aren't help. Work from before there were 100 walls is on wall 1, and counts as having had help."
    </p>
    <p>
      <b>"If you get stuck, open the example,"</b>
      " at Measure or at Mark & bend. It shows how the wall before was worked, so wall 1 has none. It isn't help, and your pipe, Undo and the bender stay as they are. While the wall before can still be passed unaided, the example gives only its tape reading."
    </p>
    <p>
      "A job gets its tick when any of its walls passes, and the tally counts the walls passed unaided."
    </p>
    <p>
      "Drag a picture to look round it. Or tab to it, and turn it with the arrow keys, slide it with Shift and an arrow, and zoom with + and -."
    </p>
    <shortcuts.Sheet commands={commands}/>
    <footer><button class="primary" on.click={on.close()}>"Got it"</button></footer>
  </dialog.Dialog>
}
