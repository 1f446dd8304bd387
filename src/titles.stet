// Who owns how much of a plot at one point in its chain, and what a deed does to that.
import big { Integer }
import json { Json }
import ./names { Name, Names }
import ./shares { Share }

// The town holds every plot until its original sale.
pub const town: Str = "Town"

pub type Parts = Int where 1 <= it <= 100

pub data Portion { name: Name, parts: Parts }

// All that a deed says about who owns the plot. It has no price and no address, so neither can
// have a bearing on a title. Without a `share`, the grantors convey all that they own.
pub data Terms { grantors: Names, share: Share?, grantees: List<Portion> }
  where 1 <= grantees.size <= 20, share is none or grantors.size == 1

// Each of a plot's units is cut into this many by the deed, so that it can convey whole ones.
pub spec fn Terms.pieces(self) -> Int { (@share?.bottom else 1) * @total_parts() }

spec fn Terms.total_parts(self) -> Int { @grantees.sum(grantee => grantee.parts) }

pub spec fn Terms.is_from(self, key: Str) -> Bool {
  @grantors.any(grantor => names.key(grantor) == key)
}

pub spec fn Terms.parts_for(self, key: Str) -> Int {
  @grantees.sum(grantee => if names.key(grantee.name) == key { grantee.parts } else { 0 })
}

// How many of the finer units someone has after the deed. Before it they had `owned`, its grantors
// had `grantors_owned` between them, and the plot had `whole`.
pub spec fn Terms.units_after(self, key: Str, owned: Int, grantors_owned: Int, whole: Int) -> Int {
  if @share is some(share) {
    conveyed = whole * share.top
    kept = owned * share.bottom - if @is_from(key) { conveyed } else { 0 }
    return kept * @total_parts() + conveyed * @parts_for(key)
  }

  (if @is_from(key) { 0 } else { owned }) * @total_parts() + grantors_owned * @parts_for(key)
}

// `since` is the position in the chain from which they've been an owner without a gap.
data Stake { name: Text, units: Integer, since: Int }

// The plot is cut into `whole` equal units, and each owner has some, under their name's key. A deed
// cuts the units finer if it needs to, so nothing is ever rounded.
pub type Title { whole: Integer, stakes: Map<Text, Stake> }
  // The owners' shares add up to exactly one plot.
  claim @stakes.values().sum(stake => stake.units.value()) == @whole.value()
  claim @whole.value() > 0
  claim every key, stake in @stakes { stake.units.value() > 0 and key == names.key(stake.name) }

pub spec fn Title.plot_units(self) -> Int { @whole.value() }

pub spec fn Title.units_of(self, key: Str) -> Int { units_in(@stakes, key) }

spec fn units_in(stakes: Map<Text, Stake>, key: Str) -> Int {
  if stakes.get(key) is some(stake) { stake.units.value() } else { 0 }
}

pub spec fn Title.is_spelled(self, key: Str, name: Str) -> Bool {
  @stakes.get(key) is some(stake) and stake.name == name
}

pub fn Title.of_town() -> Title {
  one = Integer.from_int(1)
  var stakes = Map<Text, Stake>()
  stakes[names.key(town)] = Stake { name: town, units: one, since: 0 }
  Title { whole: one, stakes }
}

// Whether someone with `owned` of a plot's `whole` units may be a grantor of this share.
pub spec fn is_enough(owned: Int, whole: Int, share: Share?) -> Bool {
  owned > 0 and if share is some(given) { owned * given.bottom >= whole * given.top } else { true }
}

// A grantor who can't convey what a deed says. `owned` is their share, if they have one.
pub data Fault { grantor: Text, owned: Text? }

pub fn Title.first_fault(self, terms: Terms) -> Fault? {
  for grantor in terms.grantors {
    stake = @stakes.get(names.key(grantor)) else return Fault { grantor, owned: none }
    if terms.share is some(share)
        and stake.units.mul_int(share.bottom).compare(@whole.mul_int(share.top)) < 0 {
      return Fault { grantor, owned: @share_of(stake) }
    }
  }

  none
}

// Carries out the deed at position `at` in the chain, which mustn't have a fault.
pub fn Title.convey(edit self, terms: Terms, at: Int) {
  var conveyed = Integer.from_int(0)
  if terms.share is some(share) {
    conveyed = @whole.mul_int(share.top)
    subdivide(edit @whole, edit @stakes, share.bottom)
    take_units(edit @stakes, terms.grantors[0], conveyed)
  } else {
    for grantor in terms.grantors {
      stake = @stakes.swap_remove(names.key(grantor)) else panic("each grantor is an owner")
      conveyed = conveyed.add(stake.units)
    }
  }

  subdivide(edit @whole, edit @stakes, terms.grantees.sum(grantee => grantee.parts))
  for grantee in terms.grantees {
    give_units(edit @stakes, grantee.name, conveyed.mul_int(grantee.parts), at)
  }
}

// Cuts each unit into `pieces`, which changes nobody's share.
fn subdivide(edit whole: Integer, edit stakes: Map<Text, Stake>, pieces: Int) {
  if pieces == 1 { return }
  whole = whole.mul_int(pieces)
  for _, edit stake in stakes { stake.units = stake.units.mul_int(pieces) }
}

fn take_units(edit stakes: Map<Text, Stake>, grantor: Str, units: Integer) {
  key = names.key(grantor)
  edit stake = stakes.get(key) else panic("the grantor is an owner")
  stake.units = stake.units.sub(units)
  if stake.units.is_zero() { _ = stakes.swap_remove(key) }
}

fn give_units(edit stakes: Map<Text, Stake>, grantee: Str, take units: Integer, at: Int) {
  key = names.key(grantee)
  stakes[key] = if stakes.get(key) is some(had) {
    Stake { name: grantee, units: had.units.add(units), since: had.since }
  } else {
    Stake { name: grantee, units, since: at }
  }
}

fn Title.share_of(self, stake: Stake) -> Text {
  shares.in_lowest_terms(stake.units.magnitude, @whole.magnitude)
}

// The owners' keys, in the order that a search sorts names.
pub fn Title.keys(self) -> List<Text> { @stakes.keys().sorted() }

pub fn Title.name_of(self, key: Str) -> Text { @stakes[key].name }

// Whether this is an owner who hasn't conveyed their whole share since the deed at position `at`.
pub fn Title.has_owned_since(self, key: Str, at: Int) -> Bool {
  @stakes.get(key) is some(stake) and stake.since <= at
}

// The owners' names, as one text.
pub fn Title.holder(self) -> Text { @keys().map(key => @name_of(key)).join("; ") }

pub data Owner is Json { name: Text, share: Text }

pub fn Title.owners(self) -> List<Owner> {
  @keys().map(key => Owner { name: @name_of(key), share: @share_of(@stakes[key]) })
}
