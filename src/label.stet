// What's written in each figure, and how much room that takes.
import unicode
import unicode/wrapping
import ./figure { Shape }
import ./makeup { Makeup }
import ./scheme { Run, Scheme }
import ./wording

// Sizes are in pixels.
pub table Style | font_size: Int | line_height: Int | is_bold: Bool {
  title         | 22             | 28               | true
  name          | 14             | 18               | true
  generation    | 13             | 18               | true
  count         | 12             | 16               | true
  share         | 13             | 18               | false
  detail        | 11             | 14               | false
}

pub data Line { text: Text, style: Style }

// A figure reaches `half_width` to each side of its center.
pub data Label { lines: List<Line>, half_width: Size, height: Int }

pub const padding_down = 7
const padding_across = 12
const note_width = 150.0
const cross_half_size = 11

pub fn of(shape: Shape, scheme: Scheme, makeup: Makeup? = none) -> Label {
  match shape {
    :lot(id) => {
      lot = scheme.lots[id]
      var lines: List<Line> = [Line { text: lot.name, style: :name }]
      if makeup?.label_of(id) is some(text) { lines.push(Line { text, style: :generation }) }
      if lot.origin is :founder { lines.push(detail("founder")) }
      if scheme.step_of(id) is :sibling_cross(_) { lines.push(detail("sibling cross")) }

      if not lot.note.is_empty() {
        rows = wrapping.at_spaces(lot.note, note_width, text => F64(width_of(text, :detail)))
        lines.append(rows.map(row => detail(row)))
      }

      around(lines)
    }
    :repeat(id) => {
      lot = scheme.lots[id]
      source = if lot.season is some(season) { "from {season.label}" } else { "founder" }
      around([Line { text: lot.name, style: :name }, detail(source)])
    }
    :unknown_pollen => around([Line { text: "?", style: :name }, detail(wording.unknown_pollen)])
    :cross(_) => Label { lines: [], half_width: cross_half_size, height: 2 * cross_half_size }
    :run(id) => around(lines_of_run(scheme.run_of(id), scheme))
  }
}

fn lines_of_run(run: Run, scheme: Scheme) -> List<Line> {
  count = run.generations().with_noun("generation", "generations")
  var lines: List<Line> = match run.method {
    :selfing => [Line { text: "Selfed, {count}", style: :count }]
    :inbreeding => [
      Line { text: "Inbred, {count}", style: :count },
      detail(run.sibling_crosses_text()),
    ]
    :backcross(recurrent, _) => [
      Line { text: "Backcrossed, {count}", style: :count },
      detail("to {scheme.lots[recurrent].name}"),
    ]
  }

  // The step is in the row of its last season, so it has to say when it began.
  if scheme.lots[run.made[run.made.size - 1]].season is some(first)
      and scheme.lots[run.made[0]].season is some(last)
      and first.order() != last.order() {
    lines.push(detail("{first.label} – {last.label}"))
  }

  lines
}

fn detail(text: Str) -> Line { Line { text, style: :detail } }

fn around(take lines: List<Line>) -> Label {
  height = lines.sum(line => line.style.line_height) + 2 * padding_down
  half_width = half_width_for(lines)
  Label { lines, half_width, height }
}

// Half the width of a box that holds these lines, with its padding.
pub fn half_width_for(lines: [Line]) -> Size {
  // G, O and Q in plain type are 4% wider than their estimate, which adds up in a very long name.
  width = widest(lines)
  width.ceil_div(2) + max(padding_across, width.ceil_div(50))
}

pub fn widest(lines: [Line]) -> Int {
  var width = 0
  for line in lines { width = max(width, width_of(line.text, line.style)) }
  width
}

// An SVG file can't know which font will show it, so this errs on the wide side of Helvetica.
pub fn width_of(text: Str, style: Style) -> Int {
  var hundredths = 0
  for char in text.chars { hundredths += hundredths_of_em(char) }
  (hundredths * style.font_size * if style.is_bold { 108 } else { 100 }).ceil_div(10_000)
}

fn hundredths_of_em(char: Char) -> Int {
  match char {
    ' ' | 'i' | 'j' | 'l' | 'I' | '.' | ',' | ':' | ';' | '\'' => 30
    'f' | 'r' | 't' | '-' | '/' | '(' | ')' => 38
    'm' | 'w' | 'M' | 'W' | '@' | '%' => 100
    'A'..='Z' | '&' => 75
    ' '..='~' => 58
    '\u{300}'..='\u{36f}' => 30  // An accent can widen its letter, or bring in a wider font.
    _ if wide_letters.get(char) is some(width) => width
    else => unicode.char_width(char) * if unicode.is_lower(char) { 72 } else { 95 }
  }
}

// The Latin, Greek and Cyrillic letters that need more room than others of their case, going by
// test/letter_widths.txt.
const wide_letters: Map<Char, Int> = by_letter([
  (80, "ŵƴɋɗɝɠɮɳɷɸʊʘʠʫʯͳωώϕыюѥѧҋңҩҽҿӆӊԏԥᴁᴍᴝᴥᴪẁẃẅⱱⱷꚋꜩꝋﬀﬅ"),
  (90, "æƣǽȡȵɚɶʉʍʨʪϖфшщњѡѻѿҡҥӎӹԃԅԝᴡẇẉẘὠὡὢὣὤὥὦὧὼώᾠᾡᾢᾣᾤᾥᾦᾧῲῳῴῶῷꙗꙫꜹꜻꜽꝓ"),
  (100, "ÆŒœƕƜǌǣǼɯɰɱʦʩͲљѭѰѱѹѺҗҧҵҼҾӂӕӝӸԉԋԕԖԗԙԡԣᴂᴞᵫḿṁṃἊἋἜἝἮἯὌὟὬὮὯᾊᾋᾞᾟᾬᾮᾯῪῸⱳꙑꙕꙣꙥꙪꜨꜳꜵꜷꜸꜺꜼꟺﬆ"),
  (110, "ƢǋǢȸȹʣʥЉЊЮѠѩѸѽѾҤҴӍӔԂԄԘԜᴔẆẈἚἛἬὍὭᾜᾭῊῺꙍꙔꙖꙢꙤꙧꙭꚙꝏﬃﬄ"),
  (120, "ǊǶʤѬҖҦӁӜԈԊԔԠԢἪἫἭὊὋὛὝὪὫᾚᾛᾝᾪᾫⱲꙐꙦꜶ"),
  (145, "ǄǅǆǱǲǳѨѼꙌꙬꚘꜲꜴꝎꟿ"),
])

fn by_letter(groups: [(Int, Str)]) -> Map<Char, Int> {
  var widths = Map<Char, Int>()
  for (width, letters) in groups {
    for letter in letters.chars { widths[letter] = width }
  }

  widths
}
