// The look of each block's stone. It's defined once, and every picture of a slab refers to it.
import ./outline { Outline }
import ./slab { Slab, SlabId }
import ./stock { Block }
import ./veins { veins_of }

pub view MarbleDefinitions(blocks: [Block]) {
  <svg class="definitions" aria-hidden="true">
    <defs>
      <filter id="ragged" filterUnits="userSpaceOnUse" x="-300" y="-300" width="4000" height="2900">
        <feTurbulence type="fractalNoise" baseFrequency="0.007" numOctaves="4" seed="3"/>
        <feDisplacementMap
          in="SourceGraphic"
          scale="85"
          xChannelSelector="R"
          yChannelSelector="G"
          result="torn"
        />
        <feTurbulence type="fractalNoise" baseFrequency="0.003 0.009" numOctaves="4" seed="8"/>
        <feColorMatrix values="0 0 0 0 0  0 0 0 0 0  0 0 0 0 0  2.2 0 0 0 -0.3"/>
        <feComposite in="torn" operator="in"/>
      </filter>
      <filter id="soft"><feGaussianBlur stdDeviation="16"/></filter>
      for block in blocks {
        <Figure block={block}/>
        for slab in block.slabs key slab.id.number {
          <clipPath id="edge-{block.number}-{slab.id.number}">
            <polygon points={corner_list(slab.outline)} clip-rule="evenodd"/>
          </clipPath>
        }
      }
    </defs>
  </svg>
}

view Figure(block: Block) {
  first = block.slabs.first() else return
  (width, height) = (F64(first.extent.width), F64(first.extent.height))
  is_upright = first.vein == :vertical
  (length, breadth) = if is_upright { (height, width) } else { (width, height) }
  veins = veins_of(block.stone, block.number, length, breadth)

  <filter id="clouds-{block.number}" x="0" y="0" width="1" height="1">
    <feTurbulence
      type="fractalNoise"
      baseFrequency="0.0009 0.0024"
      numOctaves="6"
      seed={block.number}
    />
    <feColorMatrix values="0 0 0 0 0  0 0 0 0 0  0 0 0 0 0  2.4 0 0 0 -0.85"/>
    <feComposite in="SourceGraphic" operator="in"/>
  </filter>
  <g
    id="marble-{block.number}"
    class="stone-{block.stone.name}"
    transform={if is_upright { "matrix(0 1 1 0 0 0)" } else { "scale(1)" }}
  >
    <rect class="ground" x="-200" y="-200" width={length + 400.0} height={breadth + 400.0}/>
    <rect
      class="clouds"
      x="-200"
      y="-200"
      width={length + 400.0}
      height={breadth + 400.0}
      filter="url(#clouds-{block.number})"
    />
    <g filter="url(#ragged)">
      <path class="halos" d={veins.halos} filter="url(#soft)"/>
      <path class="fine" d={veins.fine}/>
      <path class="bold" d={veins.bold}/>
      <path class="accents" d={veins.accents}/>
    </g>
  </g>
}

// A slab's stone, in the block's measurements. The veins slide a little with each slice.
pub view Marble(slab: Slab) {
  <g clip-path="url(#edge-{slab.id.block}-{slab.id.number})">
    if slab.id.is_whole() {
      <Slice id={slab.id}/>
    } else {
      // An inner picture shows only what's within its own edges.
      edges = slab.outline.bounds()
      <svg
        class="trim"
        x={edges.left}
        y={edges.top}
        width={edges.width()}
        height={edges.height()}
        viewBox="{edges.left} {edges.top} {edges.width()} {edges.height()}"
      >
        <Slice id={slab.id}/>
      </svg>
    }
  </g>
}

view Slice(id: SlabId) {
  <use href="#marble-{id.block}" x={id.number * 6} y={id.number * 4}/>
}

pub fn corner_list(outline: Outline) -> Text {
  outline.corners.map(corner => "{corner.x},{corner.y}").join(" ")
}
