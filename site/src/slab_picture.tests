import test_tabs { css }
import ./drawings { read_slab, read_slabs }
import ./pages { enter_job, first_card, open_after_adas_cut, open_page }
import ./slab { FlawKind }
import ./stock

with test_tabs

test "every slab in the yard is drawn with its own edge, and every crack, pit and stain" {
  set_time_limit(2m)
  tab = open_page()
  tab.click("The yard")
  for block in stock.blocks() {
    for index, slab in block.slabs {
      rack = ".rack[data-block='{block.number}'] li:nth-child({index + 1})"

      // Reading a picture also compares it with the stock.
      label = read_slab(tab, rack).label
      expect label == "{block.number}-{slab.id.number}"
        and tab.texts(css("{rack} .name")) == [label]
      for kind in FlawKind.all {
        expect tab.count(css("{rack} .flaw.{kind.name}")) == slab.flaws.count(it => it.kind == kind)
      }

      // The stone and the flaws are trimmed to this slab's edge, and not to another's.
      for layer in [".stone", ".face"] {
        expect tab.attribute(css("{rack} {layer} > g"), "clip-path") == "url(#edge-{label})"
      }

      expect tab.attribute(css("#edge-{label} polygon"), "points")
        == tab.attribute(css("{rack} .edge"), "points")
    }
  }

  expect FlawKind.all.all(kind => tab.count(css(".flaw.{kind.name}")) > 10)
}

test "a remnant lies in the dashed outline of its slab, but is still measured from its own edges" {
  set_time_limit(2m)
  tab = open_after_adas_cut()
  enter_job(tab, [(900, 500)], is_mirrored: true)
  tab.click("Open Calacatta Oro")
  for within in [first_card, "dialog"] {
    // Reading a picture also compares that outline with the stock.
    expect read_slabs(tab, within).map(slab => slab.label) == ["322-3R1", "322-4R1"]
    expect tab.count(css("{within} .trace")) == 2
  }

  expect tab.texts(css("dialog td[data-label='From left']"))[..2] == ["2192", "64"]
  expect tab.texts(css("dialog td[data-label='From top']"))[..2] == ["20", "5"]
  tab.click("Close")

  tab.click("The yard")
  expect tab.count(css(".trace")) == 2
  rack = ".rack[data-block='322'] li:nth-child(4)"
  (whole, part) = (tab.bounding_box(css("{rack} .trace")), tab.bounding_box(css("{rack} .edge")))
  expect whole.x < part.x and part.x + part.width < whole.x + whole.width / 2.0
  expect whole.y < part.y and part.y + part.height < whole.y + whole.height / 2.0
  tab.click("Inspect slab 322-4R1")
  expect read_slab(tab, "dialog") == read_slab(tab, rack)
}
