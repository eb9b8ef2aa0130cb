// The page's name in handwriting, which no font that's on every device could give.

// Each letter stands on the line y = 0, and starts at x = 0.
table letter(character: Char) -> (Int, Str) {
  'W'  => (47, "M1-35Q5-14 11 0L21-24L30 0Q39-16 42-37")
  'T'  => (23, "M-2-33Q14-37 30-36M14-35Q12-16 13 0")
  'E'  => (28, "M23-36L3-34Q1-16 3 0L23-1M3-18L18-19")
  'e'  => (23, "M2-10Q18-10 16-17Q11-25 4-17Q-2-4 7 0Q13 1 18-4")
  'g'  => (25, "M17-19Q3-24 1-10Q2 5 17-7M18-21L17 6Q14 19 1 11")
  'h'  => (25, "M3-37L2 0M2-11Q11-26 17-17L18 0")
  'n'  => (25, "M2-21L3 0M3-11Q12-26 18-17L18 0")
  'o'  => (25, "M11-21Q1-20 1-9Q2 1 10 0Q19-1 19-11Q18-20 8-21")
  'r'  => (20, "M2-21L3 0M3-11Q8-23 16-20")
  's'  => (22, "M15-20Q2-23 2-15Q3-12 10-10Q19-6 13-1Q7 2 1-3")
  't'  => (20, "M7-31L6-6Q7 3 15-2M0-20L15-21")
  'u'  => (25, "M2-21Q-1 1 8 0Q15-2 17-12M17-21L18 0")
  else => (14, "")
}

pub view Title() {
  <h1>
    <span class="sr-only">"Whose Turn on the Egg"</span>
    <svg viewBox="-4 0 258 124" aria-hidden="true">
      <g transform="translate(0 48) rotate(-2)"><Words text="Whose Turn"/></g>
      <g transform="translate(2 100) rotate(-2) scale(0.9)"><Words text="on the"/></g>
      <g class="yolk" transform="translate(140 100) rotate(-4) scale(1.25)"><Words text="Egg"/></g>
    </svg>
  </h1>
}

view Words(text: Str) {
  for index in 0..text.size {
    left = text.bytes[..index].sum(byte => letter(Char(byte)).0)
    <path transform="translate({left} 0)" d={letter(Char(text[index])).1}/>
  }
}
