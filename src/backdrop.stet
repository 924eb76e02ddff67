// Draws what doesn't move: the sky, the scenery and the greeting.
import markup
import xxh
import ./card { Card, Theme }
import ./geometry { Outline, pixel }
import ./lettering

data Palette { zenith: Str, horizon: Str, branch: Str, ledge: Str, ground: Str, ink: Str }

fn palette(theme: Theme) -> Palette {
  (zenith, horizon, branch, ledge, ground, ink) = match theme {
    :dusk => ("#1f2a4d", "#b06a63", "#1d1620", "#38272c", "#271c22", "#ffeccb")
    :night => ("#0c1734", "#41699b", "#080c1a", "#16203a", "#c5d5ea", "#ffe6a8")
    :dawn => ("#4f7fb0", "#e5b49a", "#3b2b28", "#5d463d", "#48523a", "#fffaf0")
  }

  Palette { zenith, horizon, branch, ledge, ground, ink }
}

// Returns a whole SVG document, with `pieces` in front of the scenery.
pub fn document(card: Card, pieces: Html) -> Text {
  // Cards that are pasted into one web page share their ids, and a gradient in a hidden card paints
  // nothing. So each sky is named after its seed and everything else in its picture.
  var hash = xxh.Xxh64.new(u64.wrap(card.seed))
  hash.add(draw(card, "", sky: ""))
  hash.add(pieces.text())
  draw(card, pieces, sky: "sky-{hash.digest().hex(16)}")
}

fn draw(card: Card, pieces: Html, sky: Str) -> Text {
  colors = palette(card.theme)
  (width, height) = (card.width, card.height)

  // The inner <svg> hides what's outside the card, even in a window of another shape.
  image: Html = """
    <svg xmlns="http://www.w3.org/2000/svg" width="{width / pixel}" height="{height / pixel}" viewBox="0 0 {width} {height}" role="img">
    <title>{card.message}</title>
    <linearGradient id="{sky}" x2="0" y2="1"><stop stop-color="{colors.zenith}"/><stop offset="1" stop-color="{colors.horizon}"/></linearGradient>
    <svg width="{width}" height="{height}">
    <rect width="{width}" height="{height}" fill="url(#{sky})"/>
    <g id="branches" fill="{colors.branch}">{polygons(card.branches)}</g>
    <g id="ledges" fill="{colors.ledge}">{polygons(card.ledges)}</g>
    <rect id="ground" y="{card.ground}" width="{width}" height="{height - card.ground}" fill="{colors.ground}"/>
    {pieces}
    <g id="greeting" transform="scale({pixel})" fill="{colors.ink}" font-family="Georgia, 'Liberation Serif', serif" font-style="italic" text-anchor="middle">{message(card)}</g>
    </svg>
    </svg>

    """
  image.xml()
}

fn polygons(outlines: [Outline]) -> Html {
  var drawn = List<Html>()
  for outline in outlines {
    points = outline.map(point => "{point.x},{point.y}").join(" ")
    drawn.push("<polygon fill-rule='evenodd' points='{points}'/>")
  }

  Html.join(drawn)
}

fn message(card: Card) -> Html {
  var drawn = List<Html>()
  for line in lettering.lay_out(card.message, card.greeting) {
    drawn.push("""
      <text x="{line.x.to_fixed(2)}" y="{line.y.to_fixed(2)}" font-size="{line.size.to_fixed(2)}" textLength="{line.length.to_fixed(2)}" lengthAdjust="spacingAndGlyphs" direction="{line.direction.name}">{line.text}</text>
      """)
  }

  Html.join(drawn)
}
