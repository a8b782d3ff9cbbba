// A drawing of an uncle, who sits at the origin with his load printed on his belly.
import ./family { Uncle }

pub type Mood = smug | worried | flying | asleep

type Hat = boater | flat_cap | bowler | chef | sailor | horns
type Whiskers = walrus | handlebar | beard

data Outfit { skin: Literal, hair: Literal, shirt: Literal, hat: Hat, whiskers: Whiskers }

fn outfit(uncle: Uncle) -> Outfit {
  (skin, hair, shirt, hat, whiskers) = wardrobe(uncle)
  Outfit { skin, hair, shirt, hat, whiskers }
}

table wardrobe(uncle: Uncle) -> (Literal, Literal, Literal, Hat, Whiskers) {
  :ned    => ("#fad2b4", "#c8622a", "#f6c445", :flat_cap, :walrus)
  :raj    => ("#c08552", "#2c2020", "#b78bd6", :boater, :handlebar)
  :gus    => ("#f5c3a2", "#e9e4dc", "#f2924b", :bowler, :beard)
  :lou    => ("#f7cba8", "#6b4226", "#f4a3bd", :boater, :walrus)
  :kofi   => ("#8f5a38", "#d8d4cf", "#f6c445", :flat_cap, :beard)
  :bruno  => ("#e9b58a", "#30231f", "#4fb9a5", :chef, :handlebar)
  :wen    => ("#f2cda0", "#3a3540", "#4fb9a5", :bowler, :handlebar)
  :sal    => ("#cf9668", "#efebe4", "#f2924b", :sailor, :walrus)
  :magnus => ("#fbd0b6", "#d9702b", "#b78bd6", :horns, :beard)
}

pub view UncleFigure(uncle: Uncle, mood: Mood) {
  Outfit { skin, shirt, .. } = outfit(uncle)
  girth = 16.0 + F64(uncle.load) / 2.0

  <g class="uncle {mood.name}">
    for side in [-1, 1] {
      <g transform="scale({side} 1)">
        <rect x="10" y="-10" width="19" height="30" rx="7" fill="#6d5843"/>
        <ellipse cx="23" cy="21" rx="13" ry="6" fill="#4a3226"/>
        <g transform="translate({girth - 13.0} -52)">
          <g class="arm">
            <rect x="-6" y="0" width="12" height="42" rx="6" fill={skin}/>
            <rect x="-8" y="-5" width="16" height="26" rx="6" fill={shirt}/>
          </g>
        </g>
      </g>
    }
    <ellipse cy="-32" rx={girth} ry="35" fill={shirt}/>
    <rect x="-23" y="-41" width="46" height="31" rx="8" fill="#fffaf0"/>
    <text class="load" y="-16">"{uncle.load}"</text>
    <g transform="translate(0 -76)"><UncleHead uncle={uncle} mood={mood}/></g>
    if mood == :asleep { <text class="snore" x="42" y="-88">"z Z"</text> }
  </g>
}

// The face is centered on the origin. With its hat and beard, it reaches from -42 down to 32.
pub view UncleHead(uncle: Uncle, mood: Mood) {
  Outfit { skin, hair, hat, whiskers, .. } = outfit(uncle)

  <g class="uncle {mood.name}">
    <circle cx="-21" cy="2" r="5" fill={skin}/>
    <circle cx="21" cy="2" r="5" fill={skin}/>
    <circle r="21" fill={skin}/>
    if whiskers == :beard {
      <path d="M-21 2q-3 26 21 29q24-3 21-29q-7 9-21 5q-14 4-21-5z" fill={hair}/>
    }
    <Expression mood={mood}/>
    if whiskers == :handlebar {
      <path
        d="M0 5q-7-2-12 2q-5 2-7-4q-2 11 8 10q7 0 11-4q4 4 11 4q10 1 8-10q-2 6-7 4q-5-4-12-2z"
        fill={hair}
      />
    } else {
      <path d="M-14 13q1-10 14-9q13-1 14 9q-8 1-14-3q-6 4-14 3z" fill={hair}/>
    }
    <ellipse cy="2" rx="5" ry="4.5" fill={skin}/>
    <g class="hat"><HatShape hat={hat}/></g>
  </g>
}

view Expression(mood: Mood) {
  match mood {
    :smug => {
      <path d="M-8.5-4v1M8.5-4v1" stroke-width="4"/>
      <path d="M-13-6h8M5-6h8M-4 15q4 3 8 0" fill="none"/>
    }
    :asleep => <path d="M-13-4q4 4 8 0M5-4q4 4 8 0M-2 16h4" fill="none"/>
    :worried | :flying => {
      <circle cx="-8.5" cy="-5" r="5" fill="white"/>
      <circle cx="8.5" cy="-5" r="5" fill="white"/>
      <path d="M-7-5h.1M10-5h.1" stroke-width="4"/>
      <ellipse cy="15" rx="4" ry={if mood == :flying { 5 } else { 2 }} fill="#7c2a22"/>
      if mood == :worried { <path class="sweat" d="M29-16q7 10 0 11q-7-1 0-11z"/> }
    }
  }
}

view HatShape(hat: Hat) {
  match hat {
    :boater => {
      <path d="M-17-16v-16h34v16z" fill="#f3d98b"/>
      <path d="M-17-17v-6h34v6z" fill="#3f7d55"/>
      <rect x="-28" y="-18" width="56" height="5" rx="2.5" fill="#f3d98b"/>
    }
    :flat_cap => <path d="M-21-12q-4-17 18-16q19 0 23 10q10 1 9 6z" fill="#7f8f62"/>
    :bowler => <path d="M-17-17q0-19 17-19t17 19h7q1 5-6 5h-36q-7 0-6-5z" fill="#51444f"/>
    :chef => <path d="M-16-13v-11a8 8 0 0 1 6-14a14 11 0 0 1 20 0a8 8 0 0 1 6 14v11z" fill="white"/>
    :sailor => {
      <path d="M-18-17l-6-10q24-12 48 0l-6 10z" fill="white"/>
      <path d="M-18-19h36l3 7h-42z" fill="#33456b"/>
    }
    :horns => {
      <path d="M-17-15q-17-4-12-23q3 12 16 14zM17-15q17-4 12-23q-3 12-16 14z" fill="#fff6df"/>
      <path d="M-20-12a20 19 0 0 1 40 0z" fill="#aab4bd"/>
    }
  }
}
