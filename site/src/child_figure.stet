// A drawing of a child, who sits at the origin with their weight on their shirt.
import ./family { Child, Team, Weight }
import ./rival { Captain }

type Hairdo = tuft | bunches | bob | curls | spikes | cap | bun

table hairdo_of(child: Child) -> Hairdo {
  :dex                             => :tuft
  :bea or :opal or :hana           => :bunches
  :kay or :tess or :jude           => :bob
  :mina or :remy or :hugo or :juno => :curls
  :bo or :otto or :theo            => :spikes
  :milo or :kit                    => :cap
  :dot or :rosa                    => :bun
}

// Twins have the same skin and hair.
table coloring(weight: Weight) -> (Literal, Literal) {
  1    => ("#fbd5b5", "#d9982f")
  2    => ("#c98d5e", "#33221a")
  3    => ("#96603c", "#251814")
  4    => ("#f5cfa4", "#2b2430")
  5    => ("#fcd9c0", "#cf5b24")
  6    => ("#b1744a", "#2e1d16")
  7    => ("#f3c49c", "#7a4523")
  8    => ("#8c5836", "#1f1512")
  else => ("#f8cfae", "#e2b143")
}

fn body_height(child: Child) -> F64 { 23.0 + 2.0 * F64(child.weight) }

// From the seat to the top of the hair.
pub fn height_of(child: Child) -> F64 { body_height(child) + 32.0 }

pub view ChildFigure(child: Child, team: Team) {
  (skin, hair) = coloring(child.weight)
  width = 26.0 + 2.4 * F64(child.weight)
  height = body_height(child)

  <g class="child team-{team.name}">
    for side in [-1, 1] {
      <g transform="scale({side} 1)">
        <rect x="11" y="-4" width="7" height={height / 2.0 + 4.0} rx="3" fill={skin}/>
        <ellipse cx="16.5" cy={height / 2.0 + 1.0} rx="6.5" ry="4" fill="white"/>
        <g transform="translate({width / 2.0 - 4.0} {8.0 - height})">
          <rect class="arm" x="-3.5" y="-2" width="7" height={height * 0.7} rx="3.5" fill={skin}/>
        </g>
      </g>
    }
    <rect class="shirt" x={-width / 2.0} y={-height} width={width} height={height} rx="11"/>
    <text y={7.5 - height / 2.0}>"{child.weight}"</text>
    <g transform="translate(0 {-height - 11.0})">
      <Head skin={skin} hair={hair} hairdo={hairdo_of(child)}/>
    </g>
  </g>
}

table portrait(captain: Captain) -> (Literal, Literal, Hairdo) {
  :poppy => ("#fcd9c0", "#e58a2e", :bunches)
  :felix => ("#b1744a", "#2e1d16", :spikes)
  :vera  => ("#f5cfa4", "#2b2430", :bob)
}

pub view CaptainPortrait(captain: Captain) {
  (skin, hair, hairdo) = portrait(captain)

  <svg class="child team-blue" viewBox="-24 -22 48 48" aria-hidden="true">
    <path class="shirt" d="M-16 25q0-14 16-14t16 14z"/>
    <Head skin={skin} hair={hair} hairdo={hairdo}/>
    if captain == :vera {
      for x in [-6, 6] {
        <circle cx={x} cy="1" r="4.8" fill="none" stroke-width="1.1"/>
      }
    }
  </svg>
}

view Head(skin: Literal, hair: Literal, hairdo: Hairdo) {
  <g>
    <g fill={hair}><HairBehind hairdo={hairdo}/></g>
    <circle r="13.5" fill={skin}/>
    <g fill={hair}><HairInFront hairdo={hairdo}/></g>
    <path class="cheeks" d="M-8.5 5.5h.1M8.5 5.5h.1"/>
    <path class="eyes" d="M-5 1v1M5 1v1"/>
    <path d="M-3.5 6.5q3.5 3.5 7 0" fill="none"/>
  </g>
}

view HairBehind(hairdo: Hairdo) {
  match hairdo {
    :bunches => {
      <circle cx="-15" cy="-6" r="6"/>
      <circle cx="15" cy="-6" r="6"/>
    }
    :bob => <path d="M-16 12v-12a16 16 0 0 1 32 0v12z"/>
    :bun => <circle cy="-15" r="6"/>
    :curls => <path d="M-13 5a6 6 0 0 1-2-11a7 7 0 0 1 8-9a8 8 0 0 1 14 0a7 7 0 0 1 8 9a6 6 0 0 1-2 11z"/>
    else => {}
  }
}

view HairInFront(hairdo: Hairdo) {
  match hairdo {
    :tuft => <path d="M-4-11q-2-9 7-9q-3 3 2 8q-4 3-9 1z"/>
    :spikes => <path d="M-13.5-1l-2-11 5 1 2-8 5 4 4-6 4 6 5-3 1 7 5-1-2 11-4-5h-19z"/>
    :cap => <path d="M-13.5-4a13.5 13 0 0 1 27-2h5a2 2 0 0 1 0 4z" fill="#f7c948"/>
    :bob => <path d="M-14-3a14 13 0 0 1 28 0z"/>
    else => <path d="M-13.5 0a13.5 14 0 0 1 27 0q-9-2-13.5-8q-4.5 6-13.5 8z"/>
  }
}

pub const blanket_height = 62.0

// Every blanket is the same size, whoever is under it. `weight` is none if that's a secret.
pub view BlanketFigure(team: Team, weight: Weight?) {
  <g class="child team-{team.name}">
    <path
      class="shirt"
      d="M-27 2q5-20 6-40a21 22 0 0 1 42 0q1 20 6 40q-7 5-13.5 0q-7 5-13.5 0q-7 5-13.5 0q-7 5-13.5 0z"
    />
    <path class="plaid" d="M-11-55l-3 56M11-55l3 56M-16-50h32M-22-26h44M-25-7h50"/>
    for x in [-6, 6] {
      <circle cx={x} cy="-40" r="5" fill="white"/>
      <circle class="pupil" cx={x} cy="-40" r="1.2"/>
    }
    <text y="-9">
      if weight is some(known) { "{known}" } else { "?" }
    </text>
  </g>
}

// A child in the viewer's hand, as they'd be played.
pub view CardFigure(child: Child, team: Team, is_hidden: Bool) {
  if is_hidden {
    <BlanketFigure team={team} weight={child.weight}/>
  } else {
    <ChildFigure child={child} team={team}/>
  }
}
