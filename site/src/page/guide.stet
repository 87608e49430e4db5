// The guide to what's in the picture.
import widgets/dialog

var is_open = false

pub fn open() { @is_open = true }

// `children` ends the guide, with the list of keys.
pub view Guide(children: view()) {
  if @is_open {
    <dialog.Dialog class="guide" aria-label="How it works" on.close={@is_open = false}>
      // Otherwise the focus would start at the button, and scroll the guide to its end.
      <h2 tabindex="-1" autofocus>"How it works"</h2>
      <p>
        "How can you know that work is over, when it's spread about and any job may start others? The head waiter's answer is called weight throwing, or credit recovery."
      </p>
      <Sights/>
      <h3>"Things to try"</h3>
      <ul>
        <li>
          "Find a patience at which the rival is never too soon. Then close a passage, and draw a long, winding one in its place."
        </li>
        <li>
          "Shut a busy room in. The head waiter won't speak until you've drawn its gold a way home."
        </li>
        <li>
          "Turn on Stop at blunders. When it stops, step back, give the rival more patience, and play. Whatever you change in the past, the evening goes on from there, and what came after is forgotten."
        </li>
        <li>"Launch a coronation on 16 grains, and watch the pleas fly."</li>
      </ul>
      children()
      <footer>
        <button class="primary" on.click={@is_open = false}>"Back to the restaurant"</button>
      </footer>
    </dialog.Dialog>
  }
}

view Sights() {
  <dl class="sights">
    <dt>"A cook in color"</dt>
    <dd>
      "is a job, and the beads about it are its grains of gold. When it's done, it divides them among its offspring."
    </dd>
    <dt>"A stream of gold"</dt>
    <dd>"comes from a job that had no offspring. It flows home, and fills its table's plate."</dd>
    <dt>"A cook with a bowl"</dt>
    <dd>
      "has fewer grains than offspring. It sends a letter to the hall, and waits for a porter to bring more."
    </dd>
    <dt>"A full plate"</dt>
    <dd>"proves that nobody is working, since every job holds at least a grain."</dd>
    <dt>"A dessert"</dt>
    <dd>
      "is one more job, which a card's Dessert button sends from the hall to the Pastry with half of the grains on that plate. It needs two grains at home, and a banquet that hasn't been declared."
    </dd>
    <dt>"A bridge"</dt>
    <dd>
      "is where one passage crosses another. Crossings don't join, so an errand can change passages only in a room."
    </dd>
    <dt>"A red ring"</dt>
    <dd>
      "marks a job that the rival missed. He hears only cooking, and not a corridor, a queue or a wait."
    </dd>
    <dt>"A pale tag"</dt>
    <dd>
      "counts for a crowd, while you follow a banquet. “12 in 3” is 12 grains among 3 errands. A number in gold is one errand's."
    </dd>
    <dt>"A red sign"</dt>
    <dd>"names a room that some errand can't reach, and points the way to it."</dd>
    <dt>"A mark in time"</dt>
    <dd>
      "shows on the timeline when a waiter spoke. A gold dot is a declaration, a ring is the rival being right, and a “!” is his blunder."
    </dd>
  </dl>
}
