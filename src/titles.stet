// Who owns how much of a plot at one point in its chain, and what a deed does to that.
import big { Integer }
import json { Json }
import ./names { Name, Names }
import ./shares { Share }

// The town holds every plot until its original sale.
pub const town: Str = "Town"

pub type Parts = Int where 1 <= it <= 100

pub data Portion { name: Name, parts: Parts }

// All that a deed says about who owns the plot. It has no price and no address, so neither can
// have a bearing on a title. Without a `share`, the grantors convey all that they own.
pub data Terms { grantors: Names, share: Share?, grantees: List<Portion> }
  where grantors.size >= 1, 1 <= grantees.size <= 20, share is none or grantors.size == 1

// Each of a plot's units is cut into this many by the deed, so that it can convey whole ones.
pub spec fn Terms.pieces(self) -> Int { (@share?.bottom else 1) * @total_parts() }

spec fn Terms.total_parts(self) -> Int { @grantees.sum(grantee => grantee.parts) }

pub spec fn Terms.is_from(self, key: Str) -> Bool {
  @grantors.any(grantor => names.key(grantor) == key)
}

pub spec fn Terms.is_to(self, key: Str) -> Bool {
  @grantees.any(grantee => names.key(grantee.name) == key)
}

pub spec fn parts_for(grantees: [Portion], key: Str) -> Int {
  claim result >= 0

  grantees.sum(grantee => if names.key(grantee.name) == key { grantee.parts } else { 0 })
}

// What someone who had `owned` of the plot's `whole` units has left, in units that are cut for any
// share but not yet for the parts.
pub spec fn Terms.kept(self, key: Str, owned: Int, whole: Int) -> Int {
  share = @share else return if @is_from(key) { 0 } else { owned }
  owned * share.bottom - if @is_from(key) { whole * share.top } else { 0 }
}

// What the deed conveys, in the same units, if its grantors had `grantors_owned` between them.
pub spec fn Terms.conveyed(self, grantors_owned: Int, whole: Int) -> Int {
  if @share is some(share) { whole * share.top } else { grantors_owned }
}

// How many of the finer units someone has after the deed.
pub spec fn Terms.units_after(self, key: Str, owned: Int, grantors_owned: Int, whole: Int) -> Int {
  @kept(key, owned, whole) * @total_parts()
    + @conveyed(grantors_owned, whole) * parts_for(@grantees, key)
}

data Stake { name: Text, units: Integer }

// The plot is cut into `whole` equal units, and each owner has some, under their name's key. A deed
// cuts the units finer if it needs to, so nothing is ever rounded. `arrivals` is only there for
// addresses, as the end of this file explains.
pub type Title { whole: Integer, stakes: Map<Text, Stake>, arrivals: Map<Text, Int> }
  // The owners' shares add up to exactly one plot.
  claim total(@stakes) == @whole.value()
  claim @whole.value() > 0
  claim are_sound(@stakes)
  claim every key, _ in @stakes { @arrivals.has(key) }

pub spec fn Title.plot_units(self) -> Int { @whole.value() }

pub spec fn Title.units_of(self, key: Str) -> Int { units_in(@stakes, key) }

spec fn units_in(stakes: Map<Text, Stake>, key: Str) -> Int {
  if stakes.get(key) is some(stake) { stake.units.value() } else { 0 }
}

pub spec fn Title.spelling(self, key: Str) -> Text? { @stakes.get(key)?.name }

pub spec fn Title.is_spelled(self, key: Str, name: Str) -> Bool {
  @spelling(key) is some(spelled) and spelled == name
}

pub fn Title.of_town() -> Title {
  claim result.plot_units() == 1 and result.is_spelled(names.key(town), town)
  claim every key: Text {
    result.units_of(key) == if key == names.key(town) { 1 } else { 0 }
  }

  one = Integer.from_int(1)
  var stakes = Map<Text, Stake>()
  stakes[names.key(town)] = Stake { name: town, units: one }
  Title { whole: one, stakes, arrivals: Map.of_pairs([(names.key(town), 0)]) }
}

// Whether someone with `owned` of a plot's `whole` units may be a grantor of this share.
pub spec fn is_enough(owned: Int, whole: Int, share: Share?) -> Bool {
  owned > 0 and if share is some(given) { owned * given.bottom >= whole * given.top } else { true }
}

pub spec fn Title.allows(self, grantor: Str, share: Share?) -> Bool {
  is_enough(@units_of(names.key(grantor)), @plot_units(), share)
}

// A grantor who can't convey what a deed says. `owned` is their share, if they have one.
pub data Fault { grantor: Text, owned: Text? }

pub spec fn Title.is_first_fault(self, fault: Fault, terms: Terms) -> Bool {
  owned = @units_of(names.key(fault.grantor))
  (if fault.owned is some(share) {
    owned > 0 and shares.is_written(share, owned, @plot_units())
  } else {
    owned == 0
  })
    and not @allows(fault.grantor, terms.share)
    and any at in 0..terms.grantors.size {
      fault.grantor == terms.grantors[at]
        and every i in 0..at { @allows(terms.grantors[i], terms.share) }
    }
}

pub fn Title.first_fault(self, terms: Terms) -> Fault? {
  claim (result is none) == every grantor in terms.grantors { @allows(grantor, terms.share) }
  claim if result is some(fault) { @is_first_fault(fault, terms) }

  for at, grantor in terms.grantors {
    invariant every i in 0..at { @allows(terms.grantors[i], terms.share) }

    stake = @stakes.get(names.key(grantor)) else return Fault { grantor, owned: none }
    if terms.share is some(share)
        and stake.units.mul_int(share.bottom).compare(@whole.mul_int(share.top)) < 0 {
      return Fault { grantor, owned: @share_of(stake) }
    }
  }

  none
}

// Carries out the deed at position `at` in the chain.
pub fn Title.convey(edit self, terms: Terms, at: Int) {
  proved require every grantor in terms.grantors { @allows(grantor, terms.share) }

  claim @plot_units() == (old self).plot_units() * terms.pieces()
  claim every key: Text {
    @units_of(key) == terms.units_after(
      key,
      (old self).units_of(key),
      terms.grantors.sum(grantor => (old self).units_of(names.key(grantor))),
      (old self).plot_units(),
    )
  }

  claim every key, stake in @stakes { is_respelled(old @stakes, terms.grantees, key, stake.name) }
  claim every key: Text {
    @owner_since(key)
      == if @units_of(key) > 0 { some((old self).owner_since(key) else at) } else { none }
  }

  // This comes first, since a grantee who is also a grantor may own nothing partway through.
  note_arrivals(edit @arrivals, @stakes, terms.grantees, at)

  var conveyed = Integer.from_int(0)
  if terms.share is some(share) {
    conveyed = @whole.mul_int(share.top)
    subdivide(edit @whole, edit @stakes, share.bottom)
    take_units(edit @stakes, terms.grantors[0], conveyed)
    prove every key: Text { terms.is_from(key) == (key == names.key(terms.grantors[0])) }
  } else {
    conveyed = take_all(edit @stakes, terms.grantors)
  }

  spec (kept, whole) = (@stakes, @whole.value())
  prove every key: Text {
    units_in(kept, key) == terms.kept(key, (old self).units_of(key), (old self).plot_units())
  }

  prove total(kept) + conveyed.value() == whole
  parts = terms.grantees.sum(grantee => grantee.parts)
  prove parts == terms.total_parts()
  subdivide(edit @whole, edit @stakes, parts)
  give_parts(edit @stakes, terms.grantees, conveyed)
  prove every key: Text {
    units_in(@stakes, key)
      == units_in(kept, key) * parts + conveyed.value() * parts_for(terms.grantees, key)
  }
}

spec fn total(stakes: Map<Text, Stake>) -> Int { stakes.values().sum(stake => stake.units.value()) }

spec fn are_sound(stakes: Map<Text, Stake>) -> Bool {
  every key, stake in stakes { stake.units.value() > 0 and key == names.key(stake.name) }
}

spec fn keeps_names(before: Map<Text, Stake>, after: Map<Text, Stake>) -> Bool {
  every key, stake in after { before.get(key) is some(was) and was.name == stake.name }
}

// Whether `name` is how these grantees spell someone, or else how they were spelled before.
spec fn is_respelled(before: Map<Text, Stake>, grantees: [Portion], key: Str, name: Str) -> Bool {
  if grantees.any(grantee => names.key(grantee.name) == key) {
    return grantees.any(grantee => grantee.name == name)
  }

  before.get(key) is some(was) and was.name == name
}

// Cuts each unit into `pieces`, which changes nobody's share.
fn subdivide(edit whole: Integer, edit stakes: Map<Text, Stake>, pieces: Int) {
  proved require pieces >= 1 and are_sound(stakes)

  claim whole.value() == (old whole).value() * pieces
    and total(stakes) == total(old stakes) * pieces
  claim every key: Text { units_in(stakes, key) == units_in(old stakes, key) * pieces }
  claim are_sound(stakes) and keeps_names(old stakes, stakes)

  if pieces == 1 { return }
  whole = whole.mul_int(pieces)
  for _, edit stake in stakes { stake.units = stake.units.mul_int(pieces) }

  proof total_scales((old stakes).values(), stakes.values(), pieces)
}

proof fn total_scales(before: [Stake], after: [Stake], pieces: Int) {
  require after.size == before.size
  require every at, stake in before { after[at].units.value() == stake.units.value() * pieces }

  claim after.sum(stake => stake.units.value()) == before.sum(stake => stake.units.value()) * pieces

  if before.size > 0 {
    total_scales(before[..before.size - 1], after[..after.size - 1], pieces)
  }
}

fn take_units(edit stakes: Map<Text, Stake>, grantor: Str, units: Integer) {
  proved require are_sound(stakes) and 0 < units.value() <= units_in(stakes, names.key(grantor))

  claim total(stakes) == total(old stakes) - units.value()
  claim every other: Text {
    units_in(stakes, other)
      == units_in(old stakes, other) - if other == names.key(grantor) { units.value() } else { 0 }
  }

  claim are_sound(stakes) and keeps_names(old stakes, stakes)

  key = names.key(grantor)
  edit stake = stakes.get(key) else panic("the grantor is an owner")
  stake.units = stake.units.sub(units)
  if stake.units.is_zero() { _ = stakes.swap_remove(key) }
}

// Returns the units that the grantors had between them.
fn take_all(edit stakes: Map<Text, Stake>, grantors: Names) -> Integer {
  proved require are_sound(stakes)

  claim result.value() == grantors.sum(grantor => units_in(old stakes, names.key(grantor)))
  claim total(stakes) == total(old stakes) - result.value() and result.value() >= grantors.size
  claim every key: Text {
    units_in(stakes, key)
      == if grantors.any(grantor => names.key(grantor) == key) {
        0
      } else {
        units_in(old stakes, key)
      }
  }

  claim are_sound(stakes) and keeps_names(old stakes, stakes)

  var taken = Integer.from_int(0)
  for at, grantor in grantors {
    invariant taken.value() == grantors[..at].sum(one => units_in(old stakes, names.key(one)))
    invariant total(stakes) == total(old stakes) - taken.value() and taken.value() >= at
    invariant every key: Text {
      units_in(stakes, key)
        == if grantors[..at].any(one => names.key(one) == key) {
          0
        } else {
          units_in(old stakes, key)
        }
    }

    invariant are_sound(stakes) and keeps_names(old stakes, stakes)

    stake = stakes.swap_remove(names.key(grantor)) else panic("each grantor is an owner")
    taken = taken.add(stake.units)
  }

  taken
}

// Gives each grantee `part` units for each of their parts.
fn give_parts(edit stakes: Map<Text, Stake>, grantees: [Portion], part: Integer) {
  proved require are_sound(stakes) and part.value() > 0

  claim total(stakes) == total(old stakes) + part.value() * grantees.sum(grantee => grantee.parts)
  claim every key: Text {
    units_in(stakes, key) == units_in(old stakes, key) + part.value() * parts_for(grantees, key)
  }

  claim are_sound(stakes)
  claim every key, stake in stakes { is_respelled(old stakes, grantees, key, stake.name) }

  for done, grantee in grantees {
    invariant total(stakes)
      == total(old stakes) + part.value() * grantees[..done].sum(one => one.parts)
    invariant every other: Text {
      units_in(stakes, other)
        == units_in(old stakes, other) + part.value() * parts_for(grantees[..done], other)
    }

    key = names.key(grantee.name)
    units = part.mul_int(grantee.parts)
    stakes[key] = if stakes.get(key) is some(had) {
      Stake { name: grantee.name, units: had.units.add(units) }
    } else {
      Stake { name: grantee.name, units }
    }
  }
}

fn Title.share_of(self, stake: Stake) -> Text {
  claim if stake.units.value() > 0 {
    shares.is_written(result, stake.units.value(), @plot_units())
  }

  shares.in_lowest_terms(stake.units.magnitude, @whole.magnitude)
}

// The owners' keys, in the order that a search sorts names.
pub fn Title.keys(self) -> List<Text> {
  claim result.strictly_sorted((a, b) => a < b)
  claim every key: Text { result.has(key) == (@units_of(key) > 0) }

  @stakes.keys().sorted()
}

pub fn Title.name_of(self, key: Str) -> Text { @stakes[key].name }

// The owners' names, as one text.
pub fn Title.holder(self) -> Text {
  claim if @keys() is [only] { @is_spelled(only, result) }

  @keys().map(key => @name_of(key)).join("; ")
}

pub data Owner is Json { name: Text, share: Text }

pub fn Title.owners(self) -> List<Owner> {
  claim result.size == @keys().size
  claim every at, key in @keys() {
    @is_spelled(key, result[at].name)
      and shares.is_written(result[at].share, @units_of(key), @plot_units())
  }

  @keys().map(key => Owner { name: @name_of(key), share: @share_of(@stakes[key]) })
}

// ## When each owner became one
// This has no bearing on anyone's share, and is only there for `addresses.of_owners`. Selling out
// clears an owner's address, so only the deeds since they last became one can give them theirs.
// `arrivals` has that position in the chain for each person, even if they've sold since.

// The position at which a current owner last became one.
pub spec fn Title.owner_since(self, key: Str) -> Int? {
  if @stakes.has(key) { @arrivals.get(key) } else { none }
}

// Whether someone owned a share after the deed at position `at`, and after each one since.
pub fn Title.has_owned_since(self, key: Str, at: Int) -> Bool {
  claim result == (@owner_since(key) is some(since) and since <= at)

  @stakes.has(key) and @arrivals[key] <= at
}

// Has each grantee who isn't yet an owner arrive at position `at`.
fn note_arrivals(
  edit arrivals: Map<Text, Int>,
  stakes: Map<Text, Stake>,
  grantees: [Portion],
  at: Int,
) {
  claim every key: Text {
    is_new = not stakes.has(key) and grantees.any(grantee => names.key(grantee.name) == key)
    arrivals.get(key) == if is_new { some(at) } else { (old arrivals).get(key) }
  }

  for grantee in grantees {
    key = names.key(grantee.name)
    if not stakes.has(key) { arrivals[key] = at }
  }
}
