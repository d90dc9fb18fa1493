// The tortoise, seen from above. It's drawn at the origin, facing up.

// `stride` swings the legs, from -1 to 1.
pub view Tortoise(stride: F64 = 0.0) {
  live swing = (22.0 * stride).round()

  <ellipse class="shadow" cx="0.6" cy="1" rx="7" ry="8"/>
  <path class="skin" d="M-1.1 6.4 0 10.2 1.1 6.4Z"/>
  <Foot x={-4.6} y={-4.0} angle={@swing - 55.0}/>
  <Foot x={4.6} y={-4.0} angle={@swing + 55.0}/>
  <Foot x={-4.2} y={4.2} angle={-@swing - 135.0}/>
  <Foot x={4.2} y={4.2} angle={135.0 - @swing}/>
  <ellipse class="skin" cy="-9" rx="3" ry="3.5"/>
  <path class="eyes" d="M-1.5-10.2h0M1.5-10.2h0"/>
  <ellipse class="shell" rx="6.2" ry="7.2"/>
  <path
    class="plates"
    d="M0-3.2 2.7-1.6v3.2L0 3.2-2.7 1.6v-3.2ZM0-3.2v-3.6M0 3.2v3.6M2.7-1.6l2.6-1.5M2.7 1.6l2.6 1.5M-2.7-1.6l-2.6-1.5M-2.7 1.6l-2.6 1.5"
  />
}

view Foot(x: F64, y: F64, angle: F64) {
  <ellipse class="skin" cy="-1.6" rx="1.7" ry="2.8" transform="translate({x} {y}) rotate({angle})"/>
}
