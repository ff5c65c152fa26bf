// The subjects of the chapel's windows, from the smallest window to the largest. A window is drawn
// with `word_count` of its subject's words, so the title is a clue.

pub table Theme | title: Str      | word_count: Int | vocabulary: Str {
  pets          | "Pets"          | 2               | "cat dog pony fish puppy mouse rat pug kitten rabbit parrot gerbil ferret canary turtle lizard poodle gecko snake"
  orchard       | "The Orchard"   | 3               | "pear plum apple fig peach lime lemon tree leaf seed root bark bud bee ripe fruit olive"
  weather       | "Weather"       | 4               | "rain snow wind sun fog mist hail storm cloud frost gale sleet dew thaw heat ice gust flood breeze"
  farm          | "The Farm"      | 4               | "barn goat hen cow sheep horse hay gate field wheat lamb duck corn oats calf fence goose cart straw stable"
  kitchen       | "The Kitchen"   | 5               | "bread salt pan oven spoon fork soup stew flour sugar butter kettle plate bowl ladle toast honey pie tea knife stove onion"
  harbor        | "The Harbor"    | 6               | "boat sail mast tide net rope dock pier wave gull crab anchor ship oar deck ferry buoy shore cargo sailor beacon keel shell"
  birds         | "Birds"         | 6               | "wren robin owl swan heron lark dove crow raven eagle finch hawk stork swift nest wing beak egg feather sparrow falcon magpie thrush"
  music         | "Music"         | 7               | "harp drum flute organ song note tune choir piano viola horn chord bell hymn tenor tempo scale violin melody cello opera lute trumpet rhythm"
  garden        | "The Garden"    | 8               | "rose lily tulip daisy iris fern moss hedge lawn petal thorn spade rake seed soil poppy violet pond ivy stem bloom clover lilac orchid trellis"
  sky           | "The Night Sky" | 8               | "moon star comet orbit planet dusk dawn dark meteor galaxy nebula eclipse lunar space night glow cosmos zodiac crater aurora twilight rocket zenith"
  castle        | "The Castle"    | 9               | "king queen tower moat gate crown sword knight throne shield banner keep lance armor feast page stone dragon turret jester herald arrow prince dungeon hall wall"
  cathedral     | "The Cathedral" | 10              | "nave spire altar arch bell choir glass light angel saint candle aisle vault crypt stone organ psalm pew dome font chapel pillar window prayer steeple cloister mason lantern"
}

pub fn Theme.words(self) -> List<Text> {
  @vocabulary.words().list().map(word => word.upper_ascii())
}
