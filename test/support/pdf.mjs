// Reads the text of a PDF. It knows only as much of the format as Chromium writes.
import { inflateSync } from "node:zlib"

// Gives each page as a list of its runs of text, in the order that they're drawn.
export function pagesOf(pdf) {
  const objects = new Map(
    [...pdf.toString("latin1").matchAll(/^(\d+) 0 obj\n(.*?)\nendobj$/gms)].map(it => [it[1], it[2]]),
  )
  const streamOf = (object, key) => {
    const stream = objects.get(object.match(`/${key} (\\d+) 0 R`)[1])
    const body = stream.slice(stream.indexOf("stream\n") + 7, stream.lastIndexOf("\nendstream"))
    if (!stream.includes("/FlateDecode")) return body
    return inflateSync(Buffer.from(body, "latin1")).toString("latin1")
  }

  return [...objects.values()].filter(object => object.includes("/Type /Page\n")).map(page => {
    const fonts = new Map(
      [...page.matchAll(/\/(F\d+) (\d+) 0 R/g)]
        .map(([, name, id]) => [name, glyphsOf(streamOf(objects.get(id), "ToUnicode"))]),
    )
    return runsOf(streamOf(page, "Contents"), fonts)
  })
}

// A code has two bytes, or in some fonts just one.
const codesOf = hex => hex.match(/.{2,4}/g).map(code => parseInt(code, 16))

// The text that each of a font's glyphs stands for.
function glyphsOf(table) {
  const glyphs = []
  for (const [, first, last, text] of table.matchAll(/^<(\w+)> (?:<(\w+)> )?<(\w+)>$/gm)) {
    const [from, to] = [first, last ?? first].flatMap(codesOf)
    for (let glyph = from; glyph <= to; glyph++) {
      glyphs[glyph] = String.fromCharCode(...codesOf(text).map(code => code + glyph - from))
    }
  }
  return glyphs
}

function runsOf(drawing, fonts) {
  let glyphs
  return [...drawing.matchAll(/^BT$(.*?)^ET$/gms)].map(([, run]) => {
    let text = ""
    for (const [, font, shown] of run.matchAll(/\/(F\d+) [\d.]+ Tf|<(\w+)> Tj/g)) {
      if (font) glyphs = fonts.get(font)
      else text += codesOf(shown).map(code => glyphs[code]).join("")
    }
    return text.trim()
  })
}
