// Heads in profile, as a barber's board shows them. Each fills a box 100 wide and 120 tall.

// `hair` is the mass of the cut, and `comb` the lines that are picked out on top of it.
pub table Haircut | title: Str     | hair: Str                                    | comb: Str {
  plateau         | "Le Plateau"   | "M21 48L22 7L75 5L73 36L59 37Q42 38 21 48Z"  | "M30 12V32M39 11V29M48 11V28M57 10V28M66 10V28"
  soleil          | "Le Soleil"    | "M30 74C-4 66 0 4 44 2C70 0 88 18 75 37L60 37L53 52Q38 44 36 62Z" | "M15 42Q16 18 38 11M23 40Q25 24 40 19M52 10Q64 11 70 20"
  concorde        | "Le Concorde"  | "M20 50L24 24L86 2L73 36L59 37Q40 39 20 50Z" | "M29 29L76 11M28 37L72 20M50 33L68 28"
  coq             | "Le Coq"       | "M23 64L8 58L16 49L5 37L19 33L15 17L31 20L34 4L46 14L56 1L61 16L76 10L72 35C50 20 24 32 23 64Z" | "M16 40L22 42M24 25L29 30M38 15L40 23M55 12L54 21"
  lagune          | "La Lagune"    | "M24 66C6 30 40 10 62 20Q73 25 73 36L59 37L53 49Q36 44 33 62Z" | "M24 48q2 -9 8 -9t8 -8t9 -8M34 46q6 -1 8 -7t9 -7t7 -7M52 40q2 -5 7 -7t7 -4"
  ananas          | "L'Ananas"     | "M22 46Q24 30 34 24L20 10L36 14L34 0L46 11L53 -2L58 11L72 2L67 16L82 15L68 26L73 36L59 37Q40 36 22 46Z" | "M42 24L39 13M51 22L52 9M59 23L65 12M35 29Q50 23 65 29"
  sillons         | "Les Sillons"  | "M30 74L20 92L14 88L21 68C8 34 36 14 58 20Q72 24 73 36L59 37L53 50Q38 44 36 62Z" | "M66 27C38 14 16 42 25 66M64 33C40 22 22 44 29 66M55 39C40 32 28 46 32 60"
  president       | "Le Président" | "M23 60C10 34 28 16 50 14C60 4 88 4 86 22Q84 33 73 36L59 37L53 49Q34 44 23 60Z" | "M26 42Q40 28 62 31M44 23Q66 8 79 16M56 24Q70 16 78 23"
  collines        | "Les Collines" | "M28 70L22 60A9 9 0 1 1 21 44L24 37A9 9 0 1 1 35 25L43 22A9 9 0 1 1 57 22L62 24A8 8 0 1 1 72 33L73 36L59 37L53 50Q38 44 36 62Z" | "M24 41L38 46M39 25L46 42M60 25L55 35M11 50q4 -4 7 1M21 24q5 -4 8 1M45 14q5 -4 9 0M66 22q5 -2 7 3"
  lion            | "Le Lion"      | "M73 36L59 37L52 48L41 49L38 88L32 86L30 94L23 90L18 94L14 86L7 86C8 50 14 14 50 14Q74 15 73 36Z" | "M54 20C22 20 16 52 14 80M60 26C28 24 24 56 22 84M54 34C34 34 32 58 31 80"
  diplomate       | "Le Diplomate" | "M21 52C14 26 32 14 52 14Q78 14 73 36L59 37Q36 38 21 52Z" | "M69 29L50 27L52 33L30 36"
  pont            | "Le Pont"      | "M28 70Q18 58 20 42C0 -8 84 -14 73 36L59 37L53 50Q38 44 36 62ZM25 33Q30 26 35 24L29 14Q21 21 25 33ZM41 22L50 20L50 7Q42 7 35 10ZM56 21Q63 22 68 26Q68 12 56 8Z" | "M27 44L36 50M37 31L44 42M53 27L52 37"
}

pub type Flourish = plain | earring | dark_glasses

pub data Sitter { haircut: Haircut, skin: Literal, shirt: Literal, flourish: Flourish = :plain }

const skins: List<Literal> = ["#96562f", "#7d4526", "#a96a3b", "#8a4c2c", "#734024"]

const shirts: List<Literal> = [
  "#e23b2e", "#fff3d6", "#14935f", "#1f6fd0", "#ef7d1a", "#d6398a", "#6b46c1",
]

// Each street has its own portrait.
pub fn sitter_for(street: Int) -> Sitter {
  (index, cuts) = (street - 1, Haircut.all.size)
  Sitter {
    haircut: Haircut.all[index % cuts],
    skin: skins[index % skins.size],
    shirt: shirts[index % shirts.size],
    flourish: Flourish.all[(index + index / cuts) % Flourish.all.size],
  }
}

const profile = "M31 100L33 78C22 70 19 58 21 46C23 30 36 22 51 22C64 22 73 30 75 42Q76 47 75 51"
  + "C77 56 82 61 82 64Q82 67 77 68Q82 72 80.5 74L78 75Q82 78 77 80.5Q76 83 76 85C76 91 69 91 61 88L60 102Z"

const stubble = "M30 75C8 50 26 22 51 22Q68 22 73 36L60 37L58 46L54 48L53 60H50Q46 46 39 52L37 64Z"

pub view Head(sitter: Sitter) {
  <g class="head">
    <path class="outlined" d={profile} fill={sitter.skin}/>
    <path class="shadow" d="M44 68Q48 84 61 88L60 96Q44 90 44 68Z"/>
    <path class="shine" d="M58 62Q62 68 68 66M66 40Q70 40 71 43M76 58L78.5 62"/>
    <path class="stubble" d={stubble}/>
    <path class="hair" d={sitter.haircut.hair}/>
    <path class="comb" d={sitter.haircut.comb}/>
    <path class="outlined" d="M48 55C44 48 37 53 40 61Q43 69 48 65" fill={sitter.skin}/>
    <path class="eye" d="M61 53Q66 48 71 52.5Q67 56.5 61 53Z"/>
    <circle class="hair" cx="67.5" cy="52.5" r="2"/>
    <path
      class="feature"
      d="M61 47Q67 43.5 73 46.5M78 75Q73 76 69.5 72.5M76 66Q73 66 73.5 63M45 56Q42 58 45 62"
    />
    match sitter.flourish {
      :plain => {}
      :earring => <circle class="earring" cx="45" cy="71" r="4.5"/>
      :dark_glasses => <path class="glasses" d="M47 52L60 49H76Q77 60 68 60Q60 60 60 51Z"/>
    }
  </g>
}

pub view Portrait(sitter: Sitter) {
  <svg class="portrait" viewBox="-4 -6 104 126" aria-hidden="true">
    <Head sitter={sitter}/>
    <path class="outlined" d="M6 122Q10 102 30 95L61 101Q80 106 86 122Z" fill={sitter.shirt}/>
    <path class="outlined" d="M31 90L56 103L47 114L27 98ZM61 97L69 109L57 105Z" fill="#fffaf0"/>
    <path class="shine" d="M18 116Q20 108 26 105M68 114L72 119"/>
  </svg>
}
