// What's left of every slab, block by block, with what the search made of it.
import icons { Icon }
import extra/zoomable { Zoomable }
import widgets/dialog
import ./search { Verdict }
import ./slab { FlawKind, Slab }
import ./slab_picture { Gap, SlabPicture }
import ./stock { Block }
import ./words
import ./yard

pub view Racks() {
  var inspected: Frozen<Slab>? = none

  for block in yard.blocks { <Rack block={block} on.inspect={@inspected = value}/> }
  if @inspected is some(slab) { <SlabDialog slab={slab} on.close={@inspected = none}/> }
}

view Rack(block: Block, on.inspect: Frozen<Slab>) {
  <section class="rack" data-block={block.number} aria-busy={yard.is_searching}>
    <header>
      <h2>{block.stone.label}</h2>
      <p>"Block {block.number} · {block.stone.origin} · {words.euros(block.stone.price)} per m²"</p>
    </header>
    <ul>
      for slab in block.slabs key slab.id.number {
        match yard.left_of(slab.id) {
          :stone(left) => <OnRack block={block} slab={left} on.inspect={on.inspect(left)}/>
          :used_up => <Gone slab={slab} why="Used up"/>
          :damaged => <Gone slab={slab} why="Its record is damaged"/>
        }
      }
    </ul>
  </section>
}

view OnRack(block: Block, slab: Slab, on.inspect) {
  live verdict = yard.verdict_on(block, slab)

  <li class.passed-over={@verdict is some(it) and it != :offered}>
    <button class="plain" aria-label="Inspect slab {slab.id.label()}" on.click={on.inspect()}>
      <SlabPicture slab={slab}></SlabPicture>
    </button>
    <span class="name">{slab.id.label()}</span>
    if not slab.id.is_whole() {
      <span class="size">{words.size_of(slab.outline.bounds())}</span>
    }
    if @verdict is some(it) {
      <span class="verdict" class.fits={it == :offered} class.flawed={it == :flawed}>
        {describe(it)}
      </span>
    }
  </li>
}

view Gone(slab: Slab, why: Str) {
  <li class="gone">
    <Gap slab={slab}/>
    <span class="name">{slab.id.label()}</span>
    <span class="verdict">{why}</span>
  </li>
}

fn describe(verdict: Verdict) -> Text {
  match verdict {
    :offered => "Fits the job"
    :reserved(customer) => "Reserved for {customer}"
    :flawed => "Flaws in the way"
    :flawed_partner => "Flaws in another slab"
    :no_neighbor => "No free neighbor"
    :no_room => "No fit found"
  }
}

view SlabDialog(slab: Slab, on.close) {
  <dialog.Dialog class="inspector" aria-label="Slab {slab.id.label()}" on.close={on.close()}>
    <header>
      <h2>"{slab.stone.label} {slab.id.label()}"</h2>
      <button class="ghost icon" aria-label="Close" on.click={on.close()}>
        <Icon name={icons.x}/>
      </button>
    </header>
    <div class="stage">
      <Zoomable label="Slab {slab.id.label()}, up close" most={4.0}>
        <SlabPicture slab={slab}></SlabPicture>
      </Zoomable>
    </div>
    <dl>
      <div><dt>"On paper"</dt><dd>{words.size_of(slab.outline.bounds())}</dd></div>
      <div><dt>"Area"</dt><dd>{words.square_meters(slab.outline.area())}</dd></div>
      <div><dt>"Price"</dt><dd>{words.euros(slab.price())}</dd></div>
      <div>
        <dt>"Vein"</dt>
        <dd>
          if slab.vein == :horizontal { "Side to side" } else { "Top to bottom" }
        </dd>
      </div>
      <div><dt>"Flaws"</dt><dd>{list_flaws(slab)}</dd></div>
    </dl>
  </dialog.Dialog>
}

fn list_flaws(slab: Slab) -> Text {
  counts = FlawKind.all.filter_map(kind => {
    count = slab.flaws.count(flaw => flaw.kind == kind)
    if count == 0 { none } else { count.with_noun(kind.name, "{kind.name}s") }
  })

  if counts.is_empty() { "None" } else { counts.join(", ") }
}
