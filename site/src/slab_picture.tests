import test_tabs { css }
import ./drawings { read_slab }
import ./pages { open_page }
import ./slab { FlawKind }
import ./stock

with test_tabs

test "every slab in the yard is drawn with its own edge, and every crack, pit and stain" {
  set_time_limit(2m)
  tab = open_page()
  tab.click("The yard")
  for block in stock.blocks() {
    for index, slab in block.slabs {
      rack = ".rack[data-block='{block.number}'] li:nth-child({index + 1})"

      // Reading a picture also compares it with the stock.
      label = read_slab(tab, rack).label
      expect label == "{block.number}-{slab.id.number}"
        and tab.texts(css("{rack} .name")) == [label]
      for kind in FlawKind.all {
        expect tab.count(css("{rack} .flaw.{kind.name}")) == slab.flaws.count(it => it.kind == kind)
      }

      // The stone and the flaws are trimmed to this slab's edge, and not to another's.
      for layer in [".stone", ".face"] {
        expect tab.attribute(css("{rack} {layer} > g"), "clip-path") == "url(#edge-{label})"
      }

      expect tab.attribute(css("#edge-{label} polygon"), "points")
        == tab.attribute(css("{rack} .edge"), "points")
    }
  }

  expect FlawKind.all.all(kind => tab.count(css(".flaw.{kind.name}")) > 10)
}
