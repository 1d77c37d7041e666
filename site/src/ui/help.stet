// How to play.
import widgets/dialog
import widgets/shortcuts
import ./cursor
import ./keys

const advice: List<Text> = [
  "Drag on the map to lay track, and drag with Lift to take it up. The wheel or a pinch zooms.",
  "To build from the keyboard, tab to the map. There, + and − zoom.",
  "A piece of track takes a quarter of an hour, and holds one acorn in each direction. A line turns "
    + "red while it's booked solid. Acorns can only wait at a village.",
  "An acorn that goes into a tunnel comes out of its other end earlier, by the hours on its dial. "
    + "It can go through more than once, but can't come out before midnight.",
  "Acorns are booked with the earliest deadline first. Each gets the shortest ride that's still "
    + "free, counted by how much it ages. If there's none, it stays at home and withers.",
  "A faint thread joins an acorn to its own earlier self. Click one to live its day with it.",
  "To see why an acorn was left behind, click it on its shelf, or press \"Why?\" on its card or in "
    + "the ledger. Its pale ghost takes the best ride that it could have had, and a red cross marks "
    + "each step that another acorn had booked first. If there's no way at all, the map lights the "
    + "places that it could reach, and rings the one that it needs.",
  "The question stays open while you lay or lift track, turn a dial, undo or redo, and its answer "
    + "changes with the board. Let the ghost arrive before you build on the map, since a press "
    + "during its ride closes the question. So does Escape, or a click on the map.",
  "The chart shows every ride, with time running to the right. Drag along it to scrub the day.",
]

pub view Help(on.close) {
  <dialog.Dialog class="roomy" aria-label="How to play" on.close={on.close()}>
    <div class="row">
      <h2>"Get every acorn there on time"</h2>
      <button class="end" on.click={on.close()}>"Close"</button>
    </div>
    <div class="columns">
      <ul class="advice">
        for line in advice { <li>{line}</li> }
      </ul>
      <div>
        <shortcuts.Sheet commands={keys.commands}/>
        <h3>"After tabbing to the map"</h3>
        <shortcuts.Sheet commands={cursor.commands}/>
      </div>
    </div>
  </dialog.Dialog>
}
