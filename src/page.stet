// A page, and what can be written on one. The words are private to this module, so other code has
// to say who is looking, or else open the page for everyone.

pub const max_players = 4
pub type Seat = Int where 0 <= it < max_players

// What a left page names.
pub type Target = caster | scribe | next | rivals | leader | laggard

// What a right page names. A strong spell is one with a strong effect.
pub table Effect | is_strong: Bool {
  gift           | false
  ward           | false
  fumble         | false
  filch          | false
  bounty         | true
  curse          | true
  plunder        | true
}

// A sheet's letter, and the page's number on that sheet as it was dealt.
pub data PageId { sheet: Char, number: Int }

pub type Page<Words> {
  pub readonly id: PageId,
  pub readonly scribe: Seat,  // the player who contributed it
  pub readonly is_opened: Bool,
  words: Words,
}

pub fn new<Words>(id: PageId, scribe: Seat, take words: Words) -> Page<Words> {
  claim not result.is_opened

  Page { id, scribe, is_opened: false, words }
}

pub spec fn Page.written<Words: Copy>(self) -> Words { @words }

pub fn Page.seen_by<Words: Copy + Equal>(self, viewer: Seat) -> Words? {
  // **Secrets.** A player can read the pages that they contributed or that have been opened, and
  // no others.
  claim (result is not none) == (viewer == @scribe or @is_opened)
  claim if result is some(words) { words == @written() }

  if @is_opened or viewer == @scribe { @words } else { none }
}

// The same page, but with `filler` for its words if the viewer can't read them.
pub fn Page.masked<Words: Copy + Equal>(self, viewer: Seat, filler: Words) -> Page<Words> {
  Page { ..self, words: @seen_by(viewer) else filler }
}

// Shows the page to everyone, for good.
pub fn Page.open<Words: Copy + Equal>(edit self) -> Words {
  claim self == (old self).opened() and result == @written()

  @is_opened = true
  @words
}

pub spec fn Page.opened<Words: Copy>(self) -> Page<Words> { Page { ..self, is_opened: true } }
