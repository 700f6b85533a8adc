// Makes up a saga. Each passage tells one episode, in the stock phrases that real sagas lean on, so
// that the aligner meets the same repeats and ties as it would in one of those.
import random { Rng }

// A passage is a list of words.
pub type Passage = List<Text>

// A choice is written as its options with | between them. In a sentence, a word such as HERO stands
// for one of the episode's cast, and one such as TIME for a stock phrase.
const episodes: List<List<Str>> = [
  [
    "There was a man named HERO, the son of KIN, who lived at HOME.|HERO took land at HOME TIME.",
    "He was TRAIT and TRAIT, and he owned NUMBER BEASTS.|Men thought him TRAIT, but TRAIT.",
    "His wife was WOMAN, the daughter of FOE of AWAY.|He asked FOE for WOMAN, and won her.",
    "She brought him TREASURE, and they had NUMBER sons.|She was TRAIT, and ruled the house.",
  ],
  [
    "It is said that FOE drove off NUMBER BEASTS from HOME TIME.|FOE mocked HERO at AWAY TIME.",
    "WOMAN said that SAYING, and she would not let the matter rest.|KIN said that SAYING.",
    "Then HERO took his WEAPON and rode COURSE to AWAY with NUMBER men.|HERO lay in wait LAND.",
    "They met LAND, and FOE struck first with his WEAPON.|FOE came out alone, and WEATHER.",
    "HERO cut through his shield, and that was his death.|NUMBER men fell there before they parted.",
  ],
  [
    "HERO made his ship ready TIME, and sailed COURSE from HOME.|HERO went abroad with KIN TIME.",
    "They were NUMBER days at sea, and WEATHER.|They lost their way, for WEATHER.",
    "At last they came to AWAY, where FOE was king.|The ship broke up near AWAY, but all were saved.",
    "FOE gave him TREASURE, and bade him stay the winter.|There he traded BEASTS for TREASURE.",
  ],
  [
    "Now men rode to the assembly at AWAY, and WEATHER.|HERO brought a suit against FOE TIME.",
    "HERO named NUMBER witnesses, and KIN spoke the law.|KIN, who was TRAIT, went between them.",
    "FOE answered that SAYING.|FOE offered NUMBER BEASTS and TREASURE, but no more.",
    "So they were reconciled, and each rode home.|FOE was outlawed, and he is out of the saga.",
  ],
  [
    "One night at HOME, WOMAN dreamed that NUMBER BEASTS stood LAND.|KIN walked after his death.",
    "She told HERO to keep his WEAPON by him.|The old people said that it boded ill for HERO.",
    "He laughed, and said that SAYING.|He grew silent, and buried TREASURE LAND.",
    "Nothing more happened that year, except that WEATHER.|News of this came to FOE TIME.",
  ],
]

const stock_phrases: Map<Text, Text> = Map.of_pairs([
  ("TIME", "in the spring|that autumn|before Yule|at midsummer|after the hay was in|one morning"),
  ("TRAIT", "wise|tall|quarrelsome|open-handed|slow to anger|skilled in law|unlucky|proud|sly"),
  ("NUMBER", "two|three|four|five|six|seven|nine|twelve|fifteen|twenty|thirty|sixty"),
  ("BEASTS", "horses|sheep|oxen|goats|geese|white mares|black rams|milk cows|grey hounds"),
  ("TREASURE", "a gold ring|a scarlet cloak|a chest of silver|a walrus tusk|a carved horn"),
  ("WEAPON", "axe|sword|spear|halberd|short sword|bow"),
  ("COURSE", "north|south|east|west|along the coast|by night"),
  ("LAND", "by the ford|on the heath|under the cliff|near the old mound|in the birch wood"),
  ("WEATHER", "the snow fell thick|a great fog came down|the wind rose|the frost was hard"),
  (
    "SAYING",
    "no man outruns his fate|a slow fire burns longest|cold hearths make hot tempers|"
      + "a gift looks for a gift|the tide waits on no oath|old wolves keep their teeth",
  ),
])

const name_starts = "Thor|Arn|Hall|Stein|Ulf|Sig|Gunn|As|Ey|Berg|Odd|Ing|Hraf|Vig|Sol|Kol"
const man_endings = "kel|grim|mund|ar|bjorn|vald|olf|finn|leif|brand"
const woman_endings = "dis|run|hild|gerd|laug|veig"
const place_starts = "Raven|Salmon|Birch|Swan|Whale|Ash|Cold|Elf|Seal|Thorn|Ox|Hawk"
const place_endings = "dale|ness|firth|stead|fell|holt|wick|mere"

// Adds passages until the saga has at least `word_count` words.
pub fn compose(edit rng: Rng, word_count: Int) -> List<Passage> {
  var passages = List<Passage>(), total = 0
  while total < word_count {
    // Like any saga, it opens by introducing a man.
    episode = if passages.is_empty() { 0 } else { rng.below(episodes.size) }
    passage = tell(edit rng, episodes[episode])
    total += passage.size
    passages.push(passage)
  }

  passages
}

fn tell(edit rng: Rng, episode: [Str]) -> Passage {
  cast = choose_cast(edit rng)
  var words = List<Text>()
  for sentences in episode {
    for at, word in pick(edit rng, sentences).words().list() {
      slot = word.trim_chars(ascii_set(",."))
      var phrase: Text = pick(edit rng, cast.get(slot) else stock_phrases.get(slot) else slot)
      if at == 0 { phrase = phrase[..1].upper_ascii() + phrase[1..] }
      for part in "{phrase}{word[slot.size..]}".words() { words.push(part) }
    }
  }

  words
}

fn choose_cast(edit rng: Rng) -> Map<Text, Text> {
  var cast = Map<Text, Text>()
  for role in ["HERO", "FOE", "KIN"] { cast[role] = name(edit rng, name_starts, man_endings) }
  for role in ["HOME", "AWAY"] { cast[role] = name(edit rng, place_starts, place_endings) }
  cast["WOMAN"] = name(edit rng, name_starts, woman_endings)
  cast
}

fn name(edit rng: Rng, starts: Str, endings: Str) -> Text {
  start = pick(edit rng, starts)
  "{start}{pick(edit rng, endings)}"
}

fn pick(edit rng: Rng, choice: Str) -> Str {
  from choice

  options = choice.split('|').list()
  options[rng.below(options.size)]
}

const line_width = 80

// Lays out the passages as paragraphs.
pub fn to_text(passages: [Passage]) -> Text {
  var out = ""
  for passage in passages {
    if passage.is_empty() { continue }
    if not out.is_empty() { out.push('\n') }

    var line_start = out.size
    for at, word in passage {
      if at > 0 and out.size - line_start + 1 + word.size > line_width {
        out.push('\n')
        line_start = out.size
      } else if at > 0 {
        out.push(' ')
      }

      out.add(word)
    }

    out.push('\n')
  }

  out
}
