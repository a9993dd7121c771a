// The characters that go on an envelope. Each is drawn from its own strokes, on a square of 100, so
// that it looks handwritten and needs no Japanese font.

pub table Glyph | character: Str | strokes: Literal {
  one           | "壱"           | "M14 19L86 18M50 5V34M26 35L74 34M14 47L12 62M14 49L88 47L82 60M72 61Q56 71 35 75M34 59V85Q34 92 48 92H70Q84 92 84 79"
  two           | "弐"           | "M17 17L44 16M8 35L90 33M20 55L47 54M12 80L55 73M58 7Q60 65 86 91L92 73M73 11L83 21"
  three         | "参"           | "M46 5L28 26L72 23M63 13L77 29M10 40L90 39M46 28Q34 54 6 66M60 40Q74 57 95 63M56 50Q46 59 33 63M64 62Q50 74 30 78M73 74Q55 90 24 95"
  four          | "四"           | "M13 24L16 82M13 25L87 23L84 82M40 26Q40 52 25 63M58 25V54Q58 60 66 60H78M16 77L84 76"
  five          | "伍"           | "M30 9Q22 34 6 52M20 38V93M40 21L88 20M61 21L52 85M41 50L79 49L77 85M32 87L95 86"
  six           | "六"           | "M46 10L54 24M9 39L91 37M38 55Q30 76 14 88M62 55Q77 70 86 87"
  seven         | "七"           | "M9 52L90 38M41 11V76Q41 87 56 87H72Q85 87 86 74"
  eight         | "八"           | "M38 26Q35 64 8 85M57 17Q64 62 93 83"
  nine          | "九"           | "M42 9Q43 68 10 90M13 37L66 33L63 78Q63 89 76 89Q92 89 92 72"
  ten           | "拾"           | "M8 32L39 30M25 8V87Q25 94 14 88M7 65L40 51M65 8Q55 32 39 45M65 10Q77 32 95 42M54 46L78 45M50 62L51 91M50 63L83 61L81 91M52 87H81"
  hundred       | "百"           | "M9 16L91 14M50 16L43 36M26 37V92M26 38L74 36V92M27 62L73 61M27 87H73"
  thousand      | "仟"           | "M30 9Q22 34 6 52M20 38V93M84 12Q66 22 42 25M34 51L95 49M64 21V95"
  myriad        | "萬"           | "M11 16L89 15M34 6L36 25M66 5L63 25M27 31L29 57M27 32L73 31L71 57M29 44L71 43M29 56L71 55M17 67V95M17 68L84 66V89Q84 96 74 92M50 32V82M31 84L66 80M62 74L70 86"
  money         | "金"           | "M50 6Q34 32 7 46M50 8Q68 32 93 43M33 42L67 41M21 58L79 57M50 42V89M28 68L35 80M73 66L64 81M12 91L88 90"
  yen           | "円"           | "M18 16V92M18 17L82 15V86Q82 94 68 89M50 17V51M19 53L81 51"
  long_life     | "寿"           | "M28 22L73 19M30 36L70 33M12 51L88 47M52 6Q48 60 12 90M40 66L87 63M70 53V89Q70 95 58 90M47 74L54 82"
  honorable     | "御"           | "M28 10Q22 22 9 31M30 33Q22 48 6 59M20 48V92M44 10Q41 24 34 34M42 26L62 24M33 46L64 43M49 26V78M50 60L61 59M37 58V81M29 84L64 73M71 26L89 24L88 64Q87 70 79 65M71 26V95"
  celebrate     | "祝"           | "M23 9L31 18M10 31L39 28Q28 50 7 64M25 50V93M31 54L39 62M51 17L53 48M52 18L83 16L80 46M53 46L80 45M60 48Q59 78 38 91M72 47V82Q72 90 82 90Q94 90 94 75"
  see           | "見"           | "M29 10V63M29 11L71 10V63M30 27H70M30 44H70M30 61H70M42 63Q39 85 10 93M58 63V84Q58 92 72 92Q92 92 92 76"
  dance         | "舞"           | "M30 5Q25 16 15 23M27 16L83 15M12 32L88 31M28 18V47M43 17V47M58 17V47M73 17V47M7 49L93 48M31 53Q25 66 11 74M28 62L46 61Q38 86 14 96M23 73L32 80M53 63L88 62M58 66L55 80L93 79M75 53V98"
  incense       | "香"           | "M68 7Q52 15 30 18M13 31L87 29M50 15V54M48 31Q34 50 8 59M52 31Q68 49 93 56M31 60V94M31 61L69 60V94M32 75H68M32 90H68"
  rite          | "典"           | "M24 26L26 68M24 27L77 25L75 67M42 9V67M59 8V67M26 47L75 46M8 69L92 67M38 77Q30 88 15 94M61 77Q75 84 84 94"
  buddha        | "仏"           | "M34 9Q25 34 8 52M23 37V93M62 16Q56 52 43 80L82 75M72 55Q84 72 90 88"
  in_front      | "前"           | "M31 8L38 19M69 6L60 20M8 26L92 24M21 39V92M21 40L47 39V88Q47 94 38 90M22 55L46 54M22 70L46 69M63 42V74M80 35V88Q80 95 68 90"
}

pub fn spell(glyphs: [Glyph]) -> Text { glyphs.map(glyph => Text(glyph.character)).join("") }
