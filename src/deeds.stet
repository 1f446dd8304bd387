// What a deed says, when two deeds are the same, and what's asked of one that the clerk sends.
import error
import json { Json }
import sql { Row }
import time { Date }
import ./names { Name, Names }
import ./shares { Share }
import ./titles { Parts, Portion, Terms }

pub type Usd = Decimal(2)
pub type Price = Usd where 0 <= it < 1_000_000_000_000
pub type DeedDate = Date where it.year >= 1
pub type Address = Text where 1 <= it.char_count() <= 500

pub data Grantee is Json { name: Name, address: Address? = none, parts: Parts? = none }

pub type Grantors = Names where 2 <= it.size <= 20, "must have 2 to 20 names"

pub type Grantees = List<Grantee>
  where 2 <= it.size <= 20, "must have 2 to 20 people",
    names.are_distinct(it.map(grantee => grantee.name)), "has the same name twice"

// A deed as the clerk entered it. The address is the grantee's.
pub data DeedFields {
  grantor: Name?,
  grantors: json.AsText<Grantors>? = none,
  share: Share? = none,
  grantee: Name?,
  grantees: json.AsText<Grantees>? = none,
  date: DeedDate,
  price: Price,
  address: Address?,
}

pub DeedFields is Json
pub DeedFields is Row

// Each side of a deed is one person or a list, and a list replaces the fields for one person.
pub type Deed = DeedFields
  where (it.grantor is none) != (it.grantors is none),
    (it.grantee is none) != (it.grantees is none),
    it.grantors is none or it.share is none,
    it.grantees is none or it.address is none

pub fn grantors_of(deed: Deed) -> Names {
  if deed.grantor is some(name) { return [name] }
  deed.grantors?.value else panic("a deed has a grantor or grantors")
}

pub fn grantees_of(deed: Deed) -> List<Grantee> {
  if deed.grantee is some(name) { return [Grantee { name, address: deed.address }] }
  deed.grantees?.value else panic("a deed has a grantee or grantees")
}

pub fn terms_of(deed: Deed) -> Terms {
  claim result.share == deed.share
  claim if deed.grantor is some(name) { result.grantors == [name] }
  claim if deed.grantors is some(list) { result.grantors == list.value }
  claim if deed.grantee is some(name) { result.grantees == [Portion { name, parts: 1 }] }
  claim if deed.grantees is some(list) {
    result.grantees.size == list.value.size and every at, one in list.value {
      result.grantees[at].name == one.name and result.grantees[at].parts == (one.parts else 1)
    }
  }

  Terms {
    grantors: grantors_of(deed),
    share: deed.share,
    grantees: grantees_of(deed).map(one => Portion { name: one.name, parts: one.parts else 1 }),
  }
}

// Whether these are one deed, typed twice. Addresses don't count, nor does the order of a list.
pub fn is_same_deed(a: Deed, b: Deed) -> Bool {
  a.date == b.date
    and a.price == b.price
    and shares.are_same(a.share, b.share)
    and grantor_keys(a) == grantor_keys(b)
    and grantee_parts(a) == grantee_parts(b)
}

fn grantor_keys(deed: Deed) -> Set<Text> { Set.of(grantors_of(deed).map(name => names.key(name))) }

fn grantee_parts(deed: Deed) -> Map<Text, Parts> {
  Map.of(terms_of(deed).grantees, one => (names.key(one.name), one.parts))
}

// ## A new deed
// `Address` and `Deed` ask for less than these, since they also have to fit what's already stored.

// All that's asked of an address, on a new deed or in a change. The database refuses a NUL too, but
// only after every other refusal.
pub type NewAddress = Address
  where not names.is_blank(it), "is blank", not it.contains("\u{0}"), "has a NUL character"

// A plot only goes to names that the clerk can type again, and never to a bad address.
pub type NewDeed = Deed
  where grantees_of(it).all(grantee => names.is_legible(grantee.name)),
    not grantees_of(it).any(has_bad_address)

fn has_bad_address(grantee: Grantee) -> Bool {
  grantee.address is some(given) and NewAddress.of(given) is none
}

// Fails with 400 for the first field that's wrong. An old deed's grantors needn't be owners, so
// nothing but this stops an invisible character in one from breaking a link unseen.
pub fn check_old_deed(sent: DeedFields) -> NewDeed {
  claim if succeeds { result == sent }

  deed = check_sides(sent)
  check_legible(if deed.grantors is none { "grantor" } else { "grantors" }, grantors_of(deed))
  check_grantees(deed)
}

// The same for a transfer. Its grantors have to be owners, and may be stored names of any kind.
pub fn check_transfer(sent: DeedFields) -> NewDeed {
  claim if succeeds { result == sent }

  deed = check_sides(sent)
  check_grantees(deed)
}

fn check_sides(sent: DeedFields) -> Deed {
  claim if succeeds { result == sent }

  if sent.grantors is none { _ = error.check_field("grantor", sent.grantor, "is needed") }
  if sent.grantees is none { _ = error.check_field("grantee", sent.grantee, "is needed") }
  Deed.of(sent) else fail error.bad_request(
    "grantors can't go with grantor or share, nor grantees with grantee or address"
  )
}

// Checks the grantees' addresses, and then their names.
fn check_grantees(deed: Deed) -> NewDeed {
  claim if succeeds { result == deed }

  (grantees, is_list) = (grantees_of(deed), deed.grantees is not none)
  for at, grantee in grantees {
    field: Text = if is_list { "grantees[{at}].address" } else { "address" }
    if grantee.address is some(address) { check_address(field, address) }
  }

  check_legible(if is_list { "grantees" } else { "grantee" }, grantees.map(grantee => grantee.name))
  deed
}

fn check_legible(field: Str, people: [Name]) {
  if not people.all(name => names.is_legible(name)) {
    fail invalid(field, "has an invisible character")
  }
}

fn check_address(field: Str, address: Address) {
  if NewAddress.of(address) is not none { return }

  // `of` doesn't say why. A reader does, with the message that a change of address gets.
  _ = json.decode<NewAddress>(json.quote(address)) catch e {
    fail invalid(field, e.reason_as_sentence())
  }
}

fn invalid(field: Str, take reason: error.Sentence) -> error.Error {
  error.with_field(error.new_with_cause(400, reason, :invalid), field)
}
