// A child draws the start of a pattern, and a tortoise works out its recipe and walks on.
import ./gallery { Gallery }
import ./panel { Panel }
import ./pencil
import ./playback { Playback }
import ./stage { Stage }

view Page() {
  <div class="page light" on.keydown.escape={pencil.drop()}>
    <header>
      <h1>"The Tortoise Finds the Pattern"</h1>
    </header>
    <main>
      <div class="stage"><Stage/><Playback/></div>
      <Gallery/>
      <Panel/>
    </main>
  </div>
}
