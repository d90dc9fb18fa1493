// A child draws the start of a pattern, and a tortoise works out its recipe and walks on.
import widgets/tooltips { Tooltips }
import ./gallery { Gallery }
import ./panel { Panel }
import ./playback { Playback }
import ./stage { Stage }
import ./toolbar { Toolbar, press_key }

view Page() {
  <div class="page light" on.keydown={press_key(event)}>
    <header>
      <h1>"The Tortoise Finds the Pattern"</h1>
      <Toolbar/>
    </header>
    <main>
      <div class="stage"><Stage/><Playback/></div>
      <Gallery/>
      <Panel/>
    </main>
    <Tooltips/>
  </div>
}
