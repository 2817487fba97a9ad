// The blocks that can't take the job, and why not.
import ./slab_picture { Gap, SlabPicture }
import ./stock { Block }
import ./words
import ./yard

pub view RuledOut() {
  if yard.ruled_out.is_empty() { return }

  <section>
    <h2>"Ruled out"</h2>
    <ul>
      for block in yard.ruled_out { <Reason block={block}/> }
    </ul>
  </section>
}

view Reason(block: Block) {
  live slabs = yard.on_rack_in(block)
  live verdicts = @slabs.map(slab => yard.verdict_on(block, slab))
  live flawed = @verdicts.find_where(verdict => verdict is some(:flawed))

  <li data-block={block.number}>
    <div class="stage">
      if @slabs.get(@flawed else 0) is some(slab) {
        <SlabPicture slab={slab}></SlabPicture>
      } else {
        <Gap slab={block.slabs[0]}/>
      }
    </div>
    <div>
      <h3>{block.stone.label}</h3>
      <p class="reason">
        if @flawed is not none {
          "Large enough on paper, but no way was found around its flaws."
        } else if @verdicts.all(verdict => verdict is some(:reserved(_))) {
          "Every slab is {fates_in(block)}."
        } else if @verdicts.all(verdict => verdict is some(:reserved(_) | :no_neighbor)) {
          "No two free slabs are neighbors, as a mirrored pair needs."
        } else {
          "No way was found to fit every piece on its free slabs."
        }
      </p>
    </div>
  </li>
}

// What has become of the slabs of a block that has none free.
fn fates_in(block: Block) -> Text {
  left = block.slabs.map(slab => yard.left_of(slab.id))
  var fates = List<Text>()
  if left.any(it => it is :stone(_)) { fates.push("reserved") }
  if left.has(:used_up) { fates.push("used up") }
  if left.has(:damaged) { fates.push("held back by a damaged record") }
  words.series(fates, joint: "or")
}
