// A button for each example.
import ./examples { Example }
import ./paths { box_around, line_path }
import ./pencil

pub view Gallery() {
  <div class="gallery" role="group" aria-label="Lines to borrow">
    <span>"Or try one"</span>
    for example in Example.all {
      stroke = example.stroke()
      <button on.click={pencil.borrow(example)}>
        <svg viewBox={box_around(stroke)} aria-hidden="true"><path d={line_path(stroke)}/></svg>
        {example.label}
      </button>
    }
  </div>
}
