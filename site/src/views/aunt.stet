// Aunt Hilda. Her face is drawn from a row of numbers, so that one mood can ease into the next.

// A positive `frown` lowers the inner ends of the brows, and `quirk` raises just one of them.
// `lid` is how far the eyelids have come down, and `gape` is how far the mouth is open.
pub table Mood | looks: Str | frown: Int | lift: Int | quirk: Int | lid: Int | smile: Int
    | gape: Int | blush: F64 | tilt: Int {
  expectant | "expectant" | 0   | 4  | 0  | 2  | 4   | 0  | 0.2  | 0
  puzzled   | "puzzled"   | 3   | 0  | 12 | 4  | -3  | 3  | 0.15 | -7
  caught    | "outraged"  | 12  | -2 | 0  | 8  | -11 | 0  | 0.9  | 0
  hurt      | "hurt"      | -10 | 2  | 0  | 5  | -13 | 2  | 0.05 | 5
  unmoved   | "unmoved"   | 1   | -1 | 0  | 10 | -1  | 0  | 0.1  | 0
  pleased   | "pleased"   | -2  | 4  | 0  | 4  | 13  | 0  | 0.4  | 3
  delighted | "delighted" | -3  | 8  | 0  | 0  | 14  | 13 | 0.6  | -4
  overjoyed | "overjoyed" | -6  | 10 | 0  | 0  | 12  | 26 | 0.8  | 6
}

const skin: Literal = "#f6d2b8"
const outline: Literal = "#43302f"
const hair: Literal = "#ddd5ea"

pub view Aunt(mood: Mood, is_talking: Bool = false, has_note: Bool = false) {
  <svg
    viewBox="0 0 320 {if has_note { 400 } else { 320 }}"
    role="img"
    aria-label="Aunt Hilda looks {mood.looks}"
    class="mood-{mood.name}"
  >
    <g stroke={outline} stroke-width="2.5" stroke-linecap="round" stroke-linejoin="round">
      <Armchair/>
      <Shoulders/>
      <g class="head" style.rotate="{mood.tilt}deg">
        <Head is_flushed={mood == :caught}/>
        <Face mood={mood} is_talking={is_talking}/>
        <Hat/>
      </g>
      if has_note { <NoteInHand/> }
      if mood == :overjoyed { <RisingHearts/> }
    </g>
  </svg>
}

view Armchair() {
  <path d="M26 410V190q-16-96 64-104 70-22 140 0 80 8 64 104v220z" fill="#3f7565"/>
  <path d="M58 410V200q-8-70 30-84M262 410V200q8-70-30-84" fill="none" stroke="#2d594c"/>
}

view Shoulders() {
  <path d="M44 410q-4-130 82-146h68q86 16 82 146z" fill="#9a5ba3"/>
  <path d="M124 264l36 110 36-110z" fill="#fff6e6"/>
  <path d="M138 236v32q22 24 44 0v-32z" fill="#eabd9f"/>
  <path d="M126 262l-18 28 20 4-8 14 40 66M194 262l18 28-20 4 8 14-40 66" fill="none"/>
  for pearl in -4..=4 {
    <circle
      cx={160 + pearl * 8}
      cy={302 - pearl * pearl * 2}
      r="5.5"
      fill="#fff"
      stroke-width="1.2"
    />
  }
}

view Head(is_flushed: Bool) {
  for at, curl in [(62, 180), (70, 154), (66, 126), (50, 104)] key at {
    <circle cx={160 - curl.0} cy={curl.1} r="21" fill={hair}/>
    <circle cx={160 + curl.0} cy={curl.1} r="21" fill={hair}/>
  }
  <circle cx="94" cy="206" r="6" fill="#fff" stroke-width="1.5"/>
  <circle cx="226" cy="206" r="6" fill="#fff" stroke-width="1.5"/>
  <path
    d="M98 140q0-56 62-56t62 56q12 62-14 92-20 24-48 24t-48-24q-26-30-14-92z"
    fill={if is_flushed { "#f3ae9a" } else { skin }}
  />
  for curl in -2..=2 {
    <circle cx={160 + curl * 23} cy={92 + curl * curl * 3} r="15" fill={hair}/>
  }
}

view Face(mood: Mood, is_talking: Bool) {
  <HalfFace mood={mood} lift={mood.lift}/>
  <g transform="matrix(-1 0 0 1 320 0)"><HalfFace mood={mood} lift={mood.lift + mood.quirk}/></g>
  <path d="M154 160q6-5 12 0M154 178q-9 16 6 17 15-1 6-17" fill="none"/>
  <circle cx="197" cy="226" r="1" fill={outline}/>
  <Mouth mood={mood} is_talking={is_talking}/>
  if mood is :hurt | :overjoyed {
    <path class="tear" d="M116 180q-10 16 0 16t0-16z" fill="#9fd8f5" stroke-width="1.2"/>
  }
}

// The cheek, eye, lens and brow on the left of the picture.
view HalfFace(mood: Mood, lift: Int) {
  live brow = 134 - lift

  <ellipse cx="118" cy="198" rx="16" ry="12" fill="#ec6f78" stroke="none" opacity={mood.blush}/>
  if mood == :overjoyed {
    <path d="M121 167q11-15 22 0" fill="none" stroke-width="3.5"/>
  } else {
    <g class="eye">
      <ellipse cx="132" cy="164" rx="11" ry="10" fill="#fff" stroke="none"/>
      <circle cx="133" cy="165" r="5.5" fill={outline} stroke="none"/>
      <path
        d="M120 {154 + mood.lid}C120 146 144 146 144 {154 + mood.lid}z"
        fill="#dcb0c4"
        stroke="none"
      />
      <path d="M120 {154 + mood.lid}q12 {mood.lid / 2 - 5} 24 {mood.frown / 3}" fill="none"/>
    </g>
  }
  <path
    d="M102 144q30-2 46 4 10 8 4 24-8 14-26 10-18-6-24-38z"
    fill="#fff"
    fill-opacity="0.2"
    stroke="#b3283c"
    stroke-width="3.5"
  />
  <path
    d="M114 {@brow - mood.frown / 2}Q130 {@brow - 7 + mood.frown.abs() / 2} 149 {@brow + mood.frown}"
    fill="none"
    stroke="#867a99"
    stroke-width="5"
  />
}

view Mouth(mood: Mood, is_talking: Bool) {
  live half_width = 17 + max(mood.smile, 0)
  live corner = 218 - mood.smile / 2 - mood.gape / 5
  live gape = if is_talking { max(mood.gape, 14) } else { mood.gape }

  <path
    class="mouth"
    class.talking={is_talking}
    d="M{160 - @half_width} {@corner}q{@half_width} {mood.smile * 3 / 2 - @gape / 2} {2 * @half_width} 0q{-@half_width} {mood.smile * 3 / 2 + @gape * 3 / 2} {-2 * @half_width} 0z"
    fill="#5c1f2b"
    stroke="#c9344b"
    stroke-width="5"
  />
}

view Hat() {
  <g class="hat">
    <path d="M196 66q10-48 58-52-4 40-50 60z" fill="#ee6a2c"/>
    <path d="M200 70q18-30 42-46" fill="none" stroke-width="1.5"/>
    <path d="M108 92q-2-56 52-56t52 56z" fill="#8fa32e"/>
    <path
      d="M118 70l10-9 11 9 10-9 11 9 11-9 10 9 11-9 10 9"
      fill="none"
      stroke="#ee6a2c"
      stroke-width="6"
    />
    <path d="M78 108q14-28 82-28t82 28q-6 8-22 2-60-18-120 0-16 6-22-2z" fill="#b0509a"/>
    <circle cx="160" cy="32" r="11" fill="#f08fb0"/>
    <path d="M104 80q-20-2-22-20 20 0 22 20z" fill="#4f8f45"/>
    <circle cx="102" cy="86" r="9" fill="#d63b45"/>
    <circle cx="118" cy="84" r="9" fill="#d63b45"/>
  </g>
}

view NoteInHand() {
  <path d="M96 324l130-6 4 92H100z" fill="#fffaf0"/>
  <path d="M126 346l70-3M126 362l72-3M128 378l44-2" stroke="#dfcfb4" stroke-width="5"/>
  <path d="M76 410q-6-48 26-52 16 2 4 11 16 4 2 12 14 6 0 12-2 12-6 17z" fill={skin}/>
  <path d="M248 410q8-50-24-54-16 2-4 11-16 4-2 12-14 6 0 12 2 12 6 19z" fill={skin}/>
}

view RisingHearts() {
  for at, place in [(36, 90), (286, 110), (62, 40)] key at {
    <path
      class="heart"
      style.animation-delay="{at * -700}ms"
      d="M{place.0} {place.1}c-24-16-10-32 0-19 10-13 24 3 0 19z"
      fill="#e2455c"
      stroke-width="1.5"
    />
  }
}
