// Reads the text of a PDF that Chromium has written. It isn't a reader for PDFs in general.
import { inflateSync } from "node:zlib";

// Returns each sheet's text, in order. Spaces can't be relied on, since a PDF places words apart.
export function sheetsOf(pdf) {
  const objects = objectsOf(pdf);
  const sheetsUnder = (node) => {
    const kids = node.header.match(/\/Kids \[([^\]]*)\]/);
    if (!kids) return [textOf(node, objects)];
    return [...kids[1].matchAll(/(\d+) 0 R/g)].flatMap(([, id]) => sheetsUnder(objects.get(id)));
  };

  const catalog = [...objects.values()].find((it) => it.header.includes("/Type /Catalog"));
  return sheetsUnder(follow(catalog, "Pages", objects));
}

function objectsOf(pdf) {
  const source = pdf.toString("latin1");
  const opening = /(\d+) 0 obj\n(.*?)(stream\n|endobj)/gs;
  const objects = new Map();
  for (let found; (found = opening.exec(source)); ) {
    const [, id, header, ending] = found;
    const start = opening.lastIndex;
    if (ending !== "endobj") opening.lastIndex += Number(header.match(/\/Length (\d+)/)[1]);
    objects.set(id, { header, packed: pdf.subarray(start, opening.lastIndex) });
  }

  return objects;
}

function follow(object, key, objects) {
  return objects.get(object.header.match(new RegExp(`/${key} (\\d+) 0 R`))[1]);
}

function streamOf(object) {
  const isDeflated = object.header.includes("/FlateDecode");
  return (isDeflated ? inflateSync(object.packed) : object.packed).toString("latin1");
}

function textOf(sheet, objects) {
  let text = "";
  let font;
  const drawing = streamOf(follow(sheet, "Contents", objects));
  for (const [, fontName, hex] of drawing.matchAll(/\/(F\d+) [\d.]+ Tf|<([0-9A-F]+)> Tj/g)) {
    if (fontName) font = fontOf(follow(sheet, fontName, objects), objects);
    else text += hex.replace(font.glyph, (code) => font.letters.get(parseInt(code, 16)) ?? "�");
  }

  return text.normalize("NFKC");
}

// A font says which letters each of its glyphs stands for, singly or in ranges.
function fontOf(font, objects) {
  const table = streamOf(follow(font, "ToUnicode", objects)).split("endcodespacerange")[1];
  const letters = new Map();
  for (const [, first, last, hex] of table.matchAll(/^<(\w+)> (?:<(\w+)> )?<(\w+)>$/gm)) {
    const units = hex.match(/..../g).map((it) => parseInt(it, 16));
    for (let code = parseInt(first, 16); code <= parseInt(last ?? first, 16); code++) {
      letters.set(code, String.fromCharCode(...units));
      units[units.length - 1]++;
    }
  }

  return { letters, glyph: font.header.includes("/Type0") ? /..../g : /../g };
}
