// What the pieces look like. Every drawing, strokes and all, lies within `drawn_radius` of its
// origin, which is what lets a piece be treated as a disc. test/audit.py measures that.
import markup
import ./piece { Kind, Look }

pub const drawn_radius = 100

// Cards in one web page all use the first one's, even if it's hidden. So these have to be the same
// in every card, and can't hold a gradient.
pub fn definitions() -> Html {
  """
    <defs>
    <g id="samara"><path d="M2 -9C30 -20 76 -18 96 -8C99 6 86 34 62 32C40 30 22 12 2 9Z" opacity=".92"/><path d="M6 -7C34 -15 70 -15 92 -7M16 -3C40 -4 64 2 82 16M16 1C34 4 48 12 60 26" fill="none" stroke="#7a4e26" stroke-width="3" opacity=".6"/><circle r="16" fill="#8a552c"/></g>
    <g id="beech"><path d="M-72 0C-52 -62 38 -58 98 0C38 58 -52 62 -72 0Z"/><path d="M-96 4L-72 0L78 0M-44 0L-18 -32M-44 0L-18 32M-8 0L18 -30M-8 0L18 30M28 0L48 -20M28 0L48 20" fill="none" stroke="#4a1f10" stroke-width="4" opacity=".5"/></g>
    <g id="maple"><path d="M-46 0L-66 -44L-42 -40L-44 -72L-14 -54L26 -88L28 -62L54 -66L24 -22L62 -34L60 -18L98 0L60 18L62 34L24 22L54 66L28 62L26 88L-14 54L-44 72L-42 40L-66 44Z"/><path d="M-96 5L-46 0L74 0M-42 0L24 -62M-42 0L24 62" fill="none" stroke="#4a1f10" stroke-width="4" opacity=".5"/></g>
    <g id="oak"><path d="M-70 0Q-72 -36 -44 -22Q-36 -66 -10 -32Q14 -74 28 -32Q66 -54 60 -20Q96 -20 96 0Q96 20 60 20Q66 54 28 32Q14 74 -10 32Q-36 66 -44 22Q-72 36 -70 0Z"/><path d="M-96 -4L-70 0L76 0M-44 0L-30 -30M-44 0L-30 30M-10 0L10 -38M-10 0L10 38M26 0L48 -28M26 0L48 28" fill="none" stroke="#4a1f10" stroke-width="4" opacity=".5"/></g>
    <g id="puff"><circle r="99" opacity=".3"/><circle r="74"/></g>
    <g id="crystal"><path d="M98 0L40 23L49 85L0 46L-49 85L-40 23L-98 0L-40 -23L-49 -85L0 -46L49 -85L40 -23Z"/><circle r="80" opacity=".35"/></g>
    </defs>
    """
}

const seed_colors: List<Text> = ["#e8c98a", "#dcb56e", "#d9cf8e", "#f0d9a8"]

const leaf_colors: List<Text> = [
  "#d9482b", "#ee8a2b", "#f2b738", "#b8352f", "#d16a24", "#b9a63a", "#e5622d",
]

const snow_colors: List<Text> = ["#ffffff", "#f3f8ff", "#e4eefc"]

fn colors(kind: Kind) -> [Text] {
  match kind {
    :seed => seed_colors
    :leaf => leaf_colors
    :flake => snow_colors
  }
}

pub fn sprite(look: Look) -> Html {
  choices = colors(look.kind)
  fill = choices[Int(look.shade) % choices.size]
  scale = (F64(look.radius) / F64(drawn_radius)).to_fixed(2)
  match (look.kind, Int(look.shade) / choices.size % 3) {
    (:seed, _) => "<use href='#samara' fill='{fill}' transform='scale({scale})'/>"
    (:leaf, 0) => "<use href='#beech' fill='{fill}' transform='scale({scale})'/>"
    (:leaf, 1) => "<use href='#maple' fill='{fill}' transform='scale({scale})'/>"
    (:leaf, _) => "<use href='#oak' fill='{fill}' transform='scale({scale})'/>"
    (:flake, 0) => "<use href='#crystal' fill='{fill}' transform='scale({scale})'/>"
    (:flake, _) => "<use href='#puff' fill='{fill}' transform='scale({scale})'/>"
  }
}
