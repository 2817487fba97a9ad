import ./marble { MarbleDefinitions }
import ./slab_picture { SlabPicture }
import ./stock

live blocks = stock.blocks()

view Page() {
  <MarbleDefinitions blocks={@blocks}/>
  <main>
    <h1>"Slabs for the Job"</h1>
    for block in @blocks {
      <h2>{block.stone.label}</h2>
      <div class="rack">
        for slab in block.slabs key slab.id.number { <SlabPicture slab={slab}></SlabPicture> }
      </div>
    }
  </main>
}
