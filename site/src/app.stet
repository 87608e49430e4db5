// The page: the restaurant fills the window.
import ./stage { Stage }

view Page() {
  <main class="dark"><Stage/></main>
}
