// The parts of an SVG file. Each element has a line of its own.
import markup
import unicode

pub type Anchor = start | middle | end

// A tone's `name` is the class that gives its color in style.html.
pub type Tone = plain | muted | hot | cold | flagged

// `name` is also the class that style.html gives this size.
pub table Font | size: Int {
  title        | 20
  name         | 13
  note         | 12
  temperature  | 13
}

// In hundredths of the font's size, with room for bold type.
fn char_width(char: Char) -> Int {
  match char {
    'M' | 'W' | 'm' | 'w' | '%' => 100
    '@' => 102
    ' ' | '.' | ',' | '\'' | 'i' | 'j' | 'l' | 'I' => 34
    'a'..='z' | '0'..='9' | '°' => 62
    '!'..='~' => 80
    // A control character shows as U+FFFD or a box.
    '\u{0}'..='\u{1f}' | '\u{7f}'..='\u{9f}' | '\u{fffd}' => 105
    // The usual Latin, Greek and Cyrillic letters.
    '\u{a0}'..='\u{17f}' | '\u{370}'..='\u{3ff}' | '\u{410}'..='\u{45f}' => 105
    // These widen the sign or the digit before them into an emoji.
    '\u{fe0f}' | '\u{20e3}' => 65
    _ if unicode.char_width(char) == 0 => 0  // An accent sits on the letter before it.
    _ if may_be_very_wide(char) => 175
    else => 125
  }
}

table may_be_very_wide(char: Char) -> Bool {
  '\u{1c4}'..='\u{1f3}'     => true  // Digraphs
  '\u{1400}'..='\u{169f}'   => true  // Canadian syllabics and Ogham
  '\u{2031}' or '\u{20af}'  => true  // Per ten thousand, and the drachma
  '\u{2150}'..='\u{2bff}'   => true  // Roman numerals, arrows, and mathematical and technical signs
  '\u{a640}'..='\u{a7ff}'   => true  // Old Cyrillic and Latin letters
  '\u{fb00}'..='\u{feff}'   => true  // Ligatures and Arabic forms
  '\u{10000}'..='\u{1f0ff}' => true  // Old scripts, mathematical letters and dominoes
  else                      => false
}

// The viewer picks the typeface, so this is a generous estimate, in pixels.
pub fn Font.width(self, content: Str) -> Int {
  (content.char_list().sum(char => char_width(char)) * @size).ceil_div(100)
}

pub data Label { content: Text, font: Font, tone: Tone = :plain }

pub fn Label.width(self) -> Int { @font.width(@content) }

pub fn widest(labels: [Label]) -> Size { labels.map(label => label.width()).max() else 0 }

pub fn Label.at(self, x: Int, y: Int, anchor: Anchor = :start) -> Html {
  """
    <text class="{@font.name} {@tone.name}" x="{x}" y="{y}" text-anchor="{anchor.name}">{@content}</text>

    """
}

const style: Html = embed "style.html"

pub fn document(title: Str, width: Int, height: Int, elements: [Html]) -> Text {
  page: Html = """
    <svg xmlns="http://www.w3.org/2000/svg" width="{width}" height="{height}" viewBox="0 0 {width} {height}">
    <title>{title}</title>
    {style}<rect class="paper" width="{width}" height="{height}"/>
    {elements}</svg>

    """
  page.xml()
}
