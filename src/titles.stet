// Who owns how much of a plot at one point in its chain, and what a deed does to that.
import big { Integer }
import json { Json }
import ./names { Name, Names }
import ./shares { Share }

// The town holds every plot until its original sale.
pub const town: Str = "Town"

pub type Parts = Int where 1 <= it <= 100

pub data Portion { name: Name, parts: Parts }

// All that a deed says about who owns the plot. It has no price and no address, so neither can
// have a bearing on a title. Without a `share`, the grantors convey all that they own.
pub data Terms { grantors: Names, share: Share?, grantees: List<Portion> }
  where 1 <= grantees.size <= 20, share is none or grantors.size == 1

// `since` is the position in the chain from which they've been an owner without a gap.
data Stake { name: Text, units: Integer, since: Int }

// The plot is cut into `whole` equal units, and each owner has some, under their name's key. A deed
// cuts the units finer if it needs to, so nothing is ever rounded.
pub type Title { whole: Integer, stakes: Map<Text, Stake> }
  // The owners' shares add up to exactly one plot.
  claim @stakes.values().sum(stake => stake.units.value()) == @whole.value()
  claim @whole.value() > 0
  claim every key, stake in @stakes { stake.units.value() > 0 and key == names.key(stake.name) }

pub fn Title.of_town() -> Title {
  one = Integer.from_int(1)
  var stakes = Map<Text, Stake>()
  stakes[names.key(town)] = Stake { name: town, units: one, since: 0 }
  Title { whole: one, stakes }
}

// A grantor who can't convey what a deed says. `owned` is their share, if they have one.
pub data Fault { grantor: Text, owned: Text? }

pub fn Title.first_fault(self, terms: Terms) -> Fault? {
  for grantor in terms.grantors {
    stake = @stakes.get(names.key(grantor)) else return Fault { grantor, owned: none }
    if terms.share is some(share)
        and stake.units.mul_int(share.bottom).compare(@whole.mul_int(share.top)) < 0 {
      return Fault { grantor, owned: @share_of(stake) }
    }
  }

  none
}

// Carries out the deed at position `at` in the chain, which mustn't have a fault.
pub fn Title.convey(edit self, terms: Terms, at: Int) {
  var conveyed = Integer.from_int(0)
  if terms.share is some(share) {
    conveyed = @whole.mul_int(share.top)
    subdivide(edit @whole, edit @stakes, share.bottom)
    take_units(edit @stakes, terms.grantors[0], conveyed)
  } else {
    for grantor in terms.grantors {
      stake = @stakes.swap_remove(names.key(grantor)) else panic("each grantor is an owner")
      conveyed = conveyed.add(stake.units)
    }
  }

  subdivide(edit @whole, edit @stakes, terms.grantees.sum(grantee => grantee.parts))
  for grantee in terms.grantees {
    give_units(edit @stakes, grantee.name, conveyed.mul_int(grantee.parts), at)
  }
}

// Cuts each unit into `pieces`, which changes nobody's share.
fn subdivide(edit whole: Integer, edit stakes: Map<Text, Stake>, pieces: Int) {
  if pieces == 1 { return }
  whole = whole.mul_int(pieces)
  for _, edit stake in stakes { stake.units = stake.units.mul_int(pieces) }
}

fn take_units(edit stakes: Map<Text, Stake>, grantor: Str, units: Integer) {
  key = names.key(grantor)
  edit stake = stakes.get(key) else panic("the grantor is an owner")
  stake.units = stake.units.sub(units)
  if stake.units.is_zero() { _ = stakes.swap_remove(key) }
}

fn give_units(edit stakes: Map<Text, Stake>, grantee: Str, take units: Integer, at: Int) {
  key = names.key(grantee)
  stakes[key] = if stakes.get(key) is some(had) {
    Stake { name: grantee, units: had.units.add(units), since: had.since }
  } else {
    Stake { name: grantee, units, since: at }
  }
}

fn Title.share_of(self, stake: Stake) -> Text {
  shares.in_lowest_terms(stake.units.magnitude, @whole.magnitude)
}

// The owners' keys, in the order that a search sorts names.
pub fn Title.keys(self) -> List<Text> { @stakes.keys().sorted() }

// The owners' names, as one text.
pub fn Title.holder(self) -> Text { @keys().map(key => @stakes[key].name).join("; ") }

pub data Owner is Json { name: Text, share: Text }

pub fn Title.owners(self) -> List<Owner> {
  @keys().map(key => Owner { name: @stakes[key].name, share: @share_of(@stakes[key]) })
}
