// The blocks that can't take the job, and why not.
import ./slab_picture { SlabPicture }
import ./stock { Block }
import ./yard

pub view RuledOut() {
  if yard.ruled_out.is_empty() { return }

  <section>
    <h2>"Ruled out"</h2>
    <ul>
      for block in yard.ruled_out { <Reason block={block}/> }
    </ul>
  </section>
}

view Reason(block: Block) {
  live verdicts = block.slabs.map(slab => yard.verdict_on(block, slab))
  live flawed = @verdicts.find_where(verdict => verdict is some(:flawed))

  <li data-block={block.number}>
    <div class="stage"><SlabPicture slab={block.slabs[@flawed else 0]}></SlabPicture></div>
    <div>
      <h3>{block.stone.label}</h3>
      <p class="reason">
        if @flawed is not none {
          "Large enough on paper, but no way was found around its flaws."
        } else if @verdicts.all(verdict => verdict is some(:reserved(_))) {
          "Every slab is reserved."
        } else if @verdicts.all(verdict => verdict is some(:reserved(_) | :no_neighbor)) {
          "No two free slabs are neighbors, as a mirrored pair needs."
        } else {
          "No way was found to fit every piece on its free slabs."
        }
      </p>
    </div>
  </li>
}
