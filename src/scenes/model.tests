// A slow, plain model of a plot, written from SPEC.md and NOTES.md. It shares no code with the
// program, so that a slip can't be in both.
import json
import ./helpers { ShownOwner }

// Each row has the spellings of one person. They're in order of name, so the town is the last.
pub const people: List<List<Text>> = [
  ["Ann Lee", "ann  lee"],
  ["Bo", "bO "],
  ["cy", "Cy"],
  ["Town", " TOWN"],
]

pub const the_town = 3

// The dates of the model's deeds. The last one ends in the last time zone at noon UTC on March 1.
pub const days: List<Text> = ["1950-06-01", "1951-06-01", "2027-02-27", "2027-02-28"]

// Each owner's share is a fraction of its own here, where the program has one unit for them all.
pub data Fraction { top: Int, bottom: Int }

pub fn fraction(top: Int, bottom: Int) -> Fraction {
  Fraction { top: top / top.gcd(bottom), bottom: bottom / top.gcd(bottom) }
}

fn Fraction.plus(self, other: Fraction) -> Fraction {
  fraction(@top * other.bottom + other.top * @bottom, @bottom * other.bottom)
}

fn Fraction.minus(self, other: Fraction) -> Fraction {
  @plus(Fraction { ..other, top: -other.top })
}

pub fn Fraction.shown(self) -> Text { "{@top}/{@bottom}" }

// ## Walking a chain

pub data Party { person: Size, name: Text, parts: Int? = none, address: Text? = none }

pub data ModelDeed {
  grantors: List<Party>,
  share: Fraction?,
  grantees: List<Party>,
  day: Size,
  price: Int = 25,
  is_void: Bool = false,
}

pub data ModelOwner {
  name: Text,
  share: Fraction = Fraction { top: 0, bottom: 1 },
  address: Text = "",
}

// `standing` has everyone in `people`, as they were at the end of the chain or at its first break.
pub data ModelChain { standing: List<ModelOwner>, last: Int? = none, broken_at: Int? = none }

fn ModelChain.owners(self) -> List<ModelOwner> { @standing.filter(owner => owner.share.top > 0) }

fn ModelChain.holder(self) -> Text { @owners().map(owner => owner.name).join("; ") }

fn ModelChain.at_fault(self, deed: ModelDeed) -> Party? {
  deed.grantors.first_where(grantor => {
    owned = @standing[grantor.person].share
    owned.top == 0 or (deed.share is some(share) and owned.minus(share).top < 0)
  })
}

fn ModelChain.convey(edit self, deed: ModelDeed) {
  var conveyed = fraction(0, 1)
  for grantor in deed.grantors {
    edit owner = @standing[grantor.person]
    given = deed.share else owner.share
    conveyed = conveyed.plus(given)
    owner.share = owner.share.minus(given)
  }

  all_parts = deed.grantees.sum(grantee => grantee.parts else 1)
  for grantee in deed.grantees {
    edit owner = @standing[grantee.person]
    portion = fraction(conveyed.top * (grantee.parts else 1), conveyed.bottom * all_parts)
    owner.share = owner.share.plus(portion)
    owner.name = grantee.name
    if grantee.address is some(address) { owner.address = address }
  }

  for edit owner in @standing {
    if owner.share.top == 0 { owner.address = "" }
  }
}

pub fn model_chain(deeds: [ModelDeed]) -> ModelChain {
  var model = ModelChain { standing: people.map(spellings => ModelOwner { name: spellings[0] }) }
  model.standing[the_town].share = fraction(1, 1)
  for day in 0..days.size {
    for at, deed in deeds {
      if deed.is_void or deed.day != day { continue }
      if model.at_fault(deed) is not none { return ModelChain { ..model, broken_at: at + 1 } }
      model.convey(deed)
      model.last = at + 1
    }
  }

  model
}

fn ModelChain.shown_owners(self) -> List<ShownOwner>? {
  if @broken_at is not none or @owners().size == 1 { return none }
  @owners().map(owner => ShownOwner { name: owner.name, share: owner.share.shown() })
}

pub data ModelVerdict is json.Json {
  status: Text,
  holder: Text? = none,
  deed: Int?,
  owners: List<ShownOwner>? = none,
  grantor: Text? = none,
  expected_grantor: Text? = none,
  owned: Text? = none,
}

pub fn ModelChain.verdict(self, deeds: [ModelDeed]) -> ModelVerdict {
  number = @broken_at else return ModelVerdict {
    status: "whole",
    holder: @holder(),
    deed: @last,
    owners: @shown_owners(),
  }

  grantor = @at_fault(deeds[number - 1]) else panic("a broken link has a grantor at fault")
  owned = @standing[grantor.person].share
  ModelVerdict {
    status: "broken",
    deed: number,
    grantor: grantor.name,
    expected_grantor: @holder(),
    owned: if owned.top > 0 { owned.shown() } else { none },
  }
}

// ## Refusing a deed

// All that tells a deed from another. A lone grantee's parts are never sent.
fn ModelDeed.identity(self) -> Text {
  grantors = @grantors.map(one => one.person).sorted()
  grantees =
    @grantees.map(one => (one.person, if @grantees.size == 1 { 1 } else { one.parts else 1 }))
  share = @share.map(given => fraction(given.top, given.bottom).shown()) else "all"
  "{@day} {@price} {grantors} {grantees.sorted()} {share}"
}

pub fn is_duplicate(deeds: [ModelDeed], deed: ModelDeed) -> Bool {
  deeds.any(other => not other.is_void and other.identity() == deed.identity())
}

// The code that a transfer is refused with, if it is.
pub fn model_refusal(deeds: [ModelDeed], deed: ModelDeed) -> Str? {
  model = model_chain(deeds)
  if model.broken_at is not none { return "broken_chain" }
  if model.at_fault(deed) is some(grantor) {
    return if model.standing[grantor.person].share.top == 0 {
      "not_holder"
    } else {
      "share_too_large"
    }
  }

  if deeds.any(other => not other.is_void and other.day > deed.day) { return "before_last_deed" }
  if is_duplicate(deeds, deed) { "duplicate_deed" } else { none }
}

// ## Changes of address

// A deed of a day that has ended has its grantees' changed addresses, whenever it was entered.
pub fn cover_past_deeds(edit deeds: List<ModelDeed>, changed: Map<Size, Text>, days_ended: Int) {
  for edit deed in deeds {
    if deed.day >= days_ended { continue }
    for edit grantee in deed.grantees {
      grantee.address = changed.get(grantee.person) else grantee.address
    }
  }
}
