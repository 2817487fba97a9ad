// Reads the text on each sheet of a PDF. It knows only as much of the format as Chromium writes.
import { inflateSync } from "node:zlib";

export function textOfSheets(pdf) {
  const objects = new Map(
    [...pdf.toString("latin1").matchAll(/(\d+) 0 obj\n(.*?)\nendobj/gs)].map((it) => [it[1], it[2]]),
  );

  function streamOf(number) {
    const packed = objects.get(number).match(/stream\n(.*)\nendstream$/s)[1];
    return inflateSync(Buffer.from(packed, "latin1")).toString("latin1");
  }

  // The text that each of a font's glyphs stands for, by its code in hexadecimal.
  function glyphsOf(font) {
    const table = streamOf(objects.get(font).match(/\/ToUnicode (\d+)/)[1]);
    const glyphs = new Map();
    for (const [, first, last, text] of table.matchAll(/^<(\w+)> (?:<(\w+)> )?<(\w+)>$/gm)) {
      const units = text.match(/..../g)?.map((unit) => parseInt(unit, 16)) ?? [];
      for (let step = 0; step <= parseInt(last ?? first, 16) - parseInt(first, 16); step++) {
        const glyph = (parseInt(first, 16) + step).toString(16).padStart(first.length, "0");
        glyphs.set(glyph.toUpperCase(), String.fromCharCode(...units.map((it) => it + step)));
      }
    }
    return glyphs;
  }

  // Fonts and groups are named by a letter and the number of their object.
  function textOf(content) {
    let text = "", glyphs;
    const steps = streamOf(content).matchAll(/\/F(\d+) [\d.]+ Tf|<(\w+)> Tj|\/X(\d+) Do/g);
    for (const [, font, shown, group] of steps) {
      if (font) glyphs = glyphsOf(font);
      if (shown) text += shown.replace(RegExp([...glyphs.keys()].join("|"), "g"), (it) => glyphs.get(it));
      if (group && objects.get(group).includes("/Subtype /Form")) text += textOf(group);
    }
    return text;
  }

  return [...objects.values()]
    .filter((it) => it.startsWith("<</Type /Page\n"))
    .map((sheet) => textOf(sheet.match(/\/Contents (\d+)/)[1]));
}
