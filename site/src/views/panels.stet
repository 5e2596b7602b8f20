// The two views of the loop, side by side.
import ./drawing { Drawing }

pub view Panels() {
  var facing = 0

  <div class="panels dark">
    <figure id="plan">
      <header><h2>"From above"</h2></header>
      <Drawing viewpoint={:above} label="The loop from above"/>
    </figure>
    <figure id="side">
      <header>
        <h2>"From the side"</h2>
        <label>
          <span>"Facing {@facing.zero_pad(3)}°"</span>
          <input type="range" aria-label="Facing" min="0" max="360" value={edit @facing}/>
        </label>
      </header>
      <Drawing viewpoint={:side(@facing)} label="The loop from the side"/>
    </figure>
  </div>
}
