// Draws a slab as its polished face is seen. One unit of the drawing is a millimeter.
import ./marble { Marble, corner_list }
import ./slab { Flaw, Slab }

// The stone is slow to paint, so it has a layer to itself, and `children` go on a sheet over it.
pub view SlabPicture(slab: Slab, children: view(), ...div) {
  live frame = "0 0 {slab.extent.width} {slab.extent.height}"

  <div class="slab-picture" ...>
    <svg
      class="stone"
      class.turned={slab.is_turned_over()}
      viewBox={@frame}
      role="img"
      aria-label="Slab {slab.id.label()}"
    >
      <Marble slab={slab}/>
      <polygon class="edge" points={corner_list(slab.outline)}/>
      for index, flaw in slab.flaws key index { <FlawMark flaw={flaw}/> }
    </svg>
    children()
  </div>
}

// A flaw, as the yard marks it in red crayon.
view FlawMark(flaw: Flaw) {
  <g class="flaw {flaw.kind.name}">
    if flaw.kind == :crack {
      path = flaw.strokes.map(it => "M{it.from.x} {it.from.y}L{it.to.x} {it.to.y}").join("")
      <path class="crayon" d={path}/>
      <path class="mark" d={path} stroke-width={flaw.radius}/>
    } else {
      for index, stroke in flaw.strokes key index {
        <circle class="mark" cx={stroke.from.x} cy={stroke.from.y} r={flaw.radius / 2}/>
        <circle class="crayon" cx={stroke.from.x} cy={stroke.from.y} r={flaw.radius}/>
      }
    }
  </g>
}
