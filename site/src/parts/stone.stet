// Draws a block pulled apart, with a section for each fate that's as long as its share.
import ../rules/tally { Fate, Percent, Tally }

const length = 520.0
const gap = 12.0
const height = 150.0

// How far the back of the block is drawn to the right of its front, and above it.
const depth = 56.0

data Section { key fate: Fate, percent: Percent, left: F64, width: F64 }

fn sections(tally: Tally) -> List<Section> {
  shares = tally.shares().filter(share => tally.get(share.fate) > 0)
  var left = gap * F64(Fate.all.size - shares.size) / 2.0, found = List<Section>()
  for share in shares {
    width = length * F64(tally.get(share.fate)) / F64(tally.total())
    found.push(Section { fate: share.fate, percent: share.percent, left, width })
    left += width + gap
  }

  found
}

pub view Stone(tally: Tally) {
  <svg
    class="stone"
    viewBox="-6 -62 662 244"
    role="img"
    aria-label="The block, divided by what became of it"
  >
    <Textures/>
    for section in sections(tally) {
      <g
        data-fate={section.fate}
        data-tip="{section.fate.label}: {section.percent}%"
        transform="translate({section.left} 0)"
      >
        <g class="top" transform="matrix(1 0 -1 1 0 0)">
          <rect y={-depth} width={section.width} height={depth}/>
          <rect class="texture" y={-depth} width={section.width} height={depth}/>
        </g>
        <rect
          class="side"
          transform="matrix(1 -1 0 1 {section.width} 0)"
          width={depth}
          height={height}
        />
        <rect class="front" width={section.width} height={height}/>
        <rect class="texture" width={section.width} height={height}/>
        if section.width >= 30.0 {
          <text x={section.width / 2.0} y={height + 24.0}>"{section.percent}%"</text>
        }
      </g>
    }
  </svg>
}

// The fates differ in texture as well as in color, for anyone who can't tell the colors apart.
view Textures() {
  <defs>
    <pattern id="saw-cuts" width="10" height="10" patternUnits="userSpaceOnUse">
      <path d="M9.5 0v10"/>
    </pattern>
    <pattern id="joints" width="44" height="50" patternUnits="userSpaceOnUse">
      <path d="M0 24.5h44M0 49.5h44M10 0v25M32 25v25"/>
    </pattern>
    <pattern id="slurry" width="10" height="10" patternUnits="userSpaceOnUse">
      <path d="M2 2h1.2M7 4h1.2M4 8h1.2"/>
    </pattern>
    <pattern id="hatching" width="12" height="12" patternUnits="userSpaceOnUse">
      <path d="M0 12L12 0"/>
    </pattern>
    <pattern id="cracks" width="58" height="75" patternUnits="userSpaceOnUse">
      <path d="M12 0l8 14-9 12 13 15-6 18-6 16M24 41l14 5 6 13M20 14l16-4 9 11 9 2"/>
    </pattern>
    <pattern id="shards" width="24" height="24" patternUnits="userSpaceOnUse">
      <path d="M2 9l4-7 4 6zM14 15l8 1-5 6z"/>
    </pattern>
    <pattern id="bedding" width="160" height="50" patternUnits="userSpaceOnUse">
      <path d="M0 8q40-8 80 0t80 0M0 22q40 5 80 0t80 0M0 41q40-4 80 0t80 0"/>
    </pattern>
  </defs>
}
