// Heads in profile, as a barber's board shows them. Each fills a box 100 wide and 120 tall.

// `hair` is the mass of the cut, and `comb` the lines that are picked out on top of it.
pub table Haircut | title: Str     | hair: Str                                    | comb: Str {
  plateau         | "Le Plateau"   | "M21 48L22 7L75 5L73 36L59 37Q42 38 21 48Z"  | "M30 12V32M39 11V29M48 11V28M57 10V28M66 10V28"
  soleil          | "Le Soleil"    | "M30 74C-4 66 0 4 44 2C70 0 88 18 75 37L60 37L53 52Q38 44 36 62Z" | "M15 42Q16 18 38 11M23 40Q25 24 40 19M52 10Q64 11 70 20"
  concorde        | "Le Concorde"  | "M20 50L24 24L86 2L73 36L59 37Q40 39 20 50Z" | "M29 29L76 11M28 37L72 20M50 33L68 28"
  coq             | "Le Coq"       | "M23 64L8 58L16 49L5 37L19 33L15 17L31 20L34 4L46 14L56 1L61 16L76 10L72 35C50 20 24 32 23 64Z" | "M16 40L22 42M24 25L29 30M38 15L40 23M55 12L54 21"
  lagune          | "La Lagune"    | "M24 66C6 30 40 10 62 20Q73 25 73 36L59 37L53 49Q36 44 33 62Z" | "M24 48q2 -9 8 -9t8 -8t9 -8M34 46q6 -1 8 -7t9 -7t7 -7M52 40q2 -5 7 -7t7 -4"
  ananas          | "L'Ananas"     | "M22 46Q24 30 34 24L20 10L36 14L34 0L46 11L53 -2L58 11L72 2L67 16L82 15L68 26L73 36L59 37Q40 36 22 46Z" | "M42 24L39 13M51 22L52 9M59 23L65 12M35 29Q50 23 65 29"
  sillons         | "Les Sillons"  | "M30 74L20 92L14 88L21 68C8 34 36 14 58 20Q72 24 73 36L59 37L53 50Q38 44 36 62Z" | "M66 27C38 14 16 42 25 66M64 33C40 22 22 44 29 66M55 39C40 32 28 46 32 60"
  president       | "Le Président" | "M23 60C10 34 28 16 50 14C60 4 88 4 86 22Q84 33 73 36L59 37L53 49Q34 44 23 60Z" | "M26 42Q40 28 62 31M44 23Q66 8 79 16M56 24Q70 16 78 23"
  collines        | "Les Collines" | "M28 70L22 60A9 9 0 1 1 21 44L24 37A9 9 0 1 1 35 25L43 22A9 9 0 1 1 57 22L62 24A8 8 0 1 1 72 33L73 36L59 37L53 50Q38 44 36 62Z" | "M24 41L38 46M39 25L46 42M60 25L55 35M11 50q4 -4 7 1M21 24q5 -4 8 1M45 14q5 -4 9 0M66 22q5 -2 7 3"
  lion            | "Le Lion"      | "M73 36L59 37L52 48L41 49L38 88L32 86L30 94L23 90L18 94L14 86L7 86C8 50 14 14 50 14Q74 15 73 36Z" | "M54 20C22 20 16 52 14 80M60 26C28 24 24 56 22 84M54 34C34 34 32 58 31 80"
  diplomate       | "Le Diplomate" | "M21 52C14 26 32 14 52 14Q78 14 73 36L59 37Q36 38 21 52Z" | "M69 29L50 27L52 33L30 36"
  pont            | "Le Pont"      | "M28 70Q18 58 20 42C0 -8 84 -14 73 36L59 37L53 50Q38 44 36 62ZM25 33Q30 26 35 24L29 14Q21 21 25 33ZM41 22L50 20L50 7Q42 7 35 10ZM56 21Q63 22 68 26Q68 12 56 8Z" | "M27 44L36 50M37 31L44 42M53 27L52 37"
  pyramide        | "La Pyramide"  | "M13 52L46 -4L79 37L59 37Q36 40 13 52Z"      | "M39 14H53M32 24H60M26 34L66 31"
  chignon         | "Le Chignon"   | "M30 72C12 56 18 32 36 24L38 20A13 13 0 1 1 54 17L55 21Q70 23 73 36L59 37L53 50Q38 44 36 62Z" | "M37 23L55 20M39 9Q42 0 51 2M28 50Q29 34 40 28M50 26L50 38"
  tresse          | "La Tresse"    | "M30 72L22 62Q22 70 17 73Q23 82 15 87Q19 96 11 99L10 110L0 106L5 97Q-2 90 5 84Q-1 75 7 70Q2 60 11 56Q10 46 20 42C26 14 68 14 73 36L59 37L53 50Q38 44 36 62Z" | "M12 57L20 62M8 71L16 73M6 85L14 87M26 46Q38 24 62 28M31 48Q42 34 56 34"
  escalier        | "L'Escalier"   | "M21 52L15 40V28H30V17H45V7H60V-3H76L73 36L59 37Q38 39 21 52Z" | "M30 22V36M45 12V32M60 2V31"
  couronne        | "La Couronne"  | "M23 46L12 2L33 17L47 -3L61 17L83 2L73 36L59 37Q40 37 23 46Z" | "M25 36Q47 27 70 30M47 10V22M22 16L27 27M73 15L68 24"
  palmier         | "Le Palmier"   | "M30 72C12 54 20 28 43 22V13Q30 8 16 20Q16 2 38 4Q32 -2 26 -3Q42 -7 47 3Q54 -7 68 -3Q61 -2 56 4Q78 2 80 20Q65 8 51 13V21Q70 22 73 36L59 37L53 50Q38 44 36 62Z" | "M43 16H51M43 20H51M24 10Q32 5 42 8M71 10Q62 5 53 8M28 50Q30 34 43 27"
  pirogue         | "La Pirogue"   | "M21 52L24 36Q4 28 0 6Q20 21 48 20Q76 20 96 4Q92 26 73 36L59 37Q38 39 21 52Z" | "M12 20Q46 38 85 18M30 35Q46 36 60 32"
  antennes        | "Les Antennes" | "M30 72L23 62L4 72L2 67L20 55V46L-1 42L0 37L22 39L27 31L11 15L15 11L32 27L40 23L35 -1L41 -2L46 21H54L63 -2L68 0L60 23L66 26L85 11L89 16L70 31L73 36L59 37L53 50Q38 44 36 62Z" | "M9 64L11 68M8 39L7 43M16 20L20 17M37 8L42 7M60 8L64 10M77 18L80 22M28 48Q34 28 60 30"
  pompons         | "Les Pompons"  | "M30 72Q18 60 21 44A17 17 0 1 1 35 25Q44 20 54 21A16 16 0 1 1 71 32L73 36L59 37L53 50Q38 44 36 62Z" | "M6 28Q8 16 20 16M62 10Q68 1 78 6M23 41L33 28M56 24L67 31"
  vague           | "La Vague"     | "M22 58C8 34 22 -2 56 -3C74 -4 88 6 86 18C78 8 62 8 60 17Q60 27 71 30L73 36L59 37Q36 42 22 58Z" | "M23 42C22 18 40 2 66 3M31 38C32 22 42 10 56 9M42 34Q42 24 50 18"
  paillote        | "La Paillote"  | "M2 46Q10 20 42 10L46 0L50 10Q82 18 94 38L81 36L78 40L73 36L59 37L52 43L45 39L37 46L30 42L22 49L15 44Z" | "M40 16Q22 24 14 38M44 18L33 36M49 18L53 34M54 16Q70 22 80 32"
  sage            | "Le Sage"      | "M29 74Q12 66 14 54Q12 42 24 40Q36 42 37 62ZM50 58H54Q56 74 68 78Q72 84 79 81C92 92 84 104 86 112C74 98 66 102 58 92Q48 82 50 58Z" | "M20 52Q20 62 27 66M58 78Q62 90 72 94M74 86Q80 92 80 100"
  comete          | "La Comète"    | "M28 68L-2 66L14 54L-3 42L16 36L-2 18L24 20L14 2C44 6 72 14 73 36L59 37L53 50Q38 44 36 62Z" | "M10 62L30 58M10 44L34 42M12 25Q34 26 50 34M28 10Q50 16 64 29"
  requin          | "Le Requin"    | "M27 34Q40 20 28 -4C52 0 70 14 73 36Q52 22 27 34Z" | "M39 5Q45 15 42 24M51 10Q56 17 55 24"
  escargot        | "L'Escargot"   | "M33 74C14 88 -6 72 -2 54C0 40 12 34 24 36C34 14 68 16 73 36L59 37L53 50Q38 44 36 62Z" | "M16 60C16 54 24 55 24 61C24 71 9 71 8 60C7 45 29 43 31 58M32 36Q46 24 64 29"
  eventail        | "L'Éventail"   | "M30 72C14 56 20 34 38 25L8 14Q12 5 22 6Q26 -4 37 0Q47 -8 56 0Q68 -4 72 6Q82 5 86 14L58 23Q70 26 73 36L59 37L53 50Q38 44 36 62Z" | "M42 21L23 9M45 20L38 3M50 20L55 3M54 20L71 9M28 50Q32 32 54 29"
  nuage           | "Le Nuage"     | "M32 78A12 12 0 0 1 12 68A13 13 0 0 1 5 45A13 13 0 0 1 10 21A14 14 0 0 1 32 6A15 15 0 0 1 58 3A14 14 0 0 1 81 14A12 12 0 0 1 80 38L73 36L59 37L53 50Q38 44 36 62Z" | "M12 52q-2 -8 6 -9M18 28q2 -8 10 -6M40 12q6 -6 12 0M66 18q8 -2 9 6M36 32q4 -6 11 -3"
  visiere         | "La Visière"   | "M22 58C14 30 32 16 52 17Q66 18 72 27Q90 26 99 38L73 38L59 37Q36 42 22 58Z" | "M27 42Q44 30 68 31L88 33M50 21Q40 26 37 33"
  belier          | "Le Bélier"    | "M30 72Q18 60 21 44L26 33C8 32 2 12 14 -2C12 14 24 22 38 22Q48 18 58 22C72 22 84 14 82 -2C94 12 88 30 71 32L73 36L59 37L53 50Q38 44 36 62Z" | "M12 20L17 16M19 27L23 22M84 19L79 16M77 27L73 22M28 50Q32 30 60 30"
  coeur           | "Le Cœur"      | "M28 50C10 38 4 22 12 10C22 -4 42 2 47 17C52 0 74 -4 83 9Q90 24 73 36L59 37Q42 39 28 50Z" | "M16 24Q16 10 30 10M60 11Q70 3 78 14M47 22V33"
  cascade         | "La Cascade"   | "M30 72C16 58 18 36 32 27C20 14 14 30 15 50Q16 72 6 90L4 78L-2 82C4 56 -8 26 8 8C20 -4 40 4 42 22Q68 18 73 36L59 37L53 50Q38 44 36 62Z" | "M32 26L41 21M33 16C18 -2 2 24 7 62M29 52Q30 38 38 31M44 28Q56 26 66 31"
  carre           | "Le Carré"     | "M6 84V22Q6 12 16 12H72Q80 12 80 22V43H57L53 50H37V72H46V84Z" | "M14 24V78M22 22V78M30 22V78M48 20V38M58 20V37M68 20V37"
  perles          | "Les Perles"   | "M36 62V84A4 4 0 1 1 32 84V68H25V90A4 4 0 1 1 21 90V62L14 64V84A4 4 0 1 1 10 84V56L4 60V72A4 4 0 1 1 0 72V52Q8 18 48 18Q70 18 73 36L59 37L53 50Q38 44 36 62Z" | "M46 23Q14 26 5 52M50 28Q22 32 14 58M52 34Q28 36 24 62"
  etoile          | "L'Étoile"     | "M30 72L4 80L12 52L-3 28L26 22L44 -5L61 18L92 14L73 36L59 37L53 50Q38 44 36 62Z" | "M13 72L28 56M9 32L30 38M44 7V28M78 19L60 30"
}

pub type Flourish = plain | earring | dark_glasses

pub data Sitter { haircut: Haircut, skin: Literal, shirt: Literal, flourish: Flourish = :plain }

const skins: List<Literal> = ["#96562f", "#7d4526", "#a96a3b", "#8a4c2c", "#734024"]

const shirts: List<Literal> = [
  "#e23b2e", "#fff3d6", "#14935f", "#1f6fd0", "#ef7d1a", "#d6398a", "#6b46c1",
]

// The streets past the last haircut go round this many of the first.
const everyday_cuts = 12

// Each street has its own portrait, and each designed street its own haircut.
pub fn sitter_for(street: Int) -> Sitter {
  index = street - 1
  Sitter {
    haircut: Haircut.all.get(index) else Haircut.all[index % everyday_cuts],
    skin: skins[index % skins.size],
    shirt: shirts[index % shirts.size],
    flourish: Flourish.all[(index + index / everyday_cuts) % Flourish.all.size],
  }
}

const profile = "M31 100L33 78C22 70 19 58 21 46C23 30 36 22 51 22C64 22 73 30 75 42Q76 47 75 51"
  + "C77 56 82 61 82 64Q82 67 77 68Q82 72 80.5 74L78 75Q82 78 77 80.5Q76 83 76 85C76 91 69 91 61 88L60 102Z"

const stubble = "M30 75C8 50 26 22 51 22Q68 22 73 36L60 37L58 46L54 48L53 60H50Q46 46 39 52L37 64Z"

pub view Head(sitter: Sitter) {
  <g class="head">
    <path class="outlined" d={profile} fill={sitter.skin}/>
    <path class="shadow" d="M44 68Q48 84 61 88L60 96Q44 90 44 68Z"/>
    <path class="shine" d="M58 62Q62 68 68 66M66 40Q70 40 71 43M76 58L78.5 62"/>
    <path class="stubble" d={stubble}/>
    <path class="hair" d={sitter.haircut.hair}/>
    <path class="comb" d={sitter.haircut.comb}/>
    <path class="outlined" d="M48 55C44 48 37 53 40 61Q43 69 48 65" fill={sitter.skin}/>
    <path class="eye" d="M61 53Q66 48 71 52.5Q67 56.5 61 53Z"/>
    <circle class="hair" cx="67.5" cy="52.5" r="2"/>
    <path
      class="feature"
      d="M61 47Q67 43.5 73 46.5M78 75Q73 76 69.5 72.5M76 66Q73 66 73.5 63M45 56Q42 58 45 62"
    />
    match sitter.flourish {
      :plain => {}
      :earring => <circle class="earring" cx="45" cy="71" r="4.5"/>
      :dark_glasses => <path class="glasses" d="M47 52L60 49H76Q77 60 68 60Q60 60 60 51Z"/>
    }
  </g>
}

pub view Portrait(sitter: Sitter) {
  <svg class="portrait" viewBox="-4 -6 104 126" aria-hidden="true">
    <Head sitter={sitter}/>
    <path class="outlined" d="M6 122Q10 102 30 95L61 101Q80 106 86 122Z" fill={sitter.shirt}/>
    <path class="outlined" d="M31 90L56 103L47 114L27 98ZM61 97L69 109L57 105Z" fill="#fffaf0"/>
    <path class="shine" d="M18 116Q20 108 26 105M68 114L72 119"/>
  </svg>
}
