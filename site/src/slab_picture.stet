// Draws a slab as its polished face is seen. One unit of the drawing is a millimeter.
import ./geometry { Rect }
import ./marble { Marble, corner_list }
import ./slab { Flaw, Slab }
import ./yard

// The stone is slow to paint, so it has a layer to itself, and everything that's marked on it goes
// on a sheet above. If there are `cuts`, the stone around them is shaded.
pub view SlabPicture(slab: Slab, cuts: [Rect] = [], children: view(), ...svg) {
  live frame = "0 0 {slab.extent.width} {slab.extent.height}"
  live corners = corner_list(slab.outline)
  live turn = if slab.is_turned_over() {
    "matrix(-1 0 0 1 {slab.extent.width} 0)"
  } else {
    "scale(1)"
  }

  <div class="slab-picture" data-slab={slab.id.label()}>
    <svg class="stone" class.turned={slab.is_turned_over()} viewBox={@frame} aria-hidden="true">
      <Marble slab={slab}/>
    </svg>
    <svg class="marks" viewBox={@frame} role="group" aria-label="Slab {slab.id.label()}" ...>
      <g class="face" transform={@turn}>
        if not slab.id.is_whole() and yard.find_slab(slab.id.whole()) is some(whole) {
          <Trace slab={whole}/>
        }
        if not cuts.is_empty() {
          <path class="shade" d="M{@corners}Z{cuts.map(rect_path).join("")}"/>
        }
        <polygon class="edge" points={@corners}/>
        <g clip-path="url(#edge-{slab.id.block}-{slab.id.number})">
          for index, flaw in slab.flaws key index { <FlawMark flaw={flaw}/> }
        </g>
      </g>
      children()
    </svg>
  </div>
}

// Where a slab stood that has nothing left to draw.
pub view Gap(slab: Slab) {
  <svg
    class="gap"
    class.turned={slab.is_turned_over()}
    viewBox="0 0 {slab.extent.width} {slab.extent.height}"
    aria-hidden="true"
  >
    <Trace slab={slab}/>
  </svg>
}

// The faint outline of a slab that has been cut.
view Trace(slab: Slab) {
  <polygon class="trace" points={corner_list(slab.outline)}/>
}

fn rect_path(rect: Rect) -> Text {
  "M{rect.left} {rect.top}H{rect.right}V{rect.bottom}H{rect.left}Z"
}

// A flaw, as the yard marks it in red crayon.
view FlawMark(flaw: Flaw) {
  <g class="flaw {flaw.kind.name}">
    if flaw.kind == :crack {
      path = flaw.strokes.map(it => "M{it.from.x} {it.from.y}L{it.to.x} {it.to.y}").join("")
      <path class="crayon" d={path} stroke-width={2 * flaw.radius}/>
    } else {
      for index, stroke in flaw.strokes key index {
        <circle class="blemish" cx={stroke.from.x} cy={stroke.from.y} r={flaw.radius / 2}/>
        <circle
          class="crayon"
          cx={stroke.from.x}
          cy={stroke.from.y}
          r={flaw.radius - 5}
          stroke-width="10"
        />
      }
    }
  </g>
}
