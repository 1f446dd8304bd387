// What a deed says, and when two deeds are the same.
import json { Json }
import sql { Row }
import time { Date }
import ./names { Name, Names }
import ./shares { Share }
import ./titles { Parts, Portion, Terms }

pub type Usd = Decimal(2)
pub type Price = Usd where 0 <= it < 1_000_000_000_000
pub type DeedDate = Date where it.year >= 1
pub type Address = Text where 1 <= it.char_count() <= 500

// `Address` doesn't ask for this, since it also has to fit the addresses that are already stored.
pub type NewAddress = Address where not names.is_blank(it), "is blank"

pub data Grantee is Json { name: Name, address: Address? = none, parts: Parts? = none }

pub type Grantors = Names where 2 <= it.size <= 20, "must have 2 to 20 names"

pub type Grantees = List<Grantee>
  where 2 <= it.size <= 20, "must have 2 to 20 people",
    names.are_distinct(it.map(grantee => grantee.name)), "has the same name twice"

// A deed as the clerk entered it. The address is the grantee's.
pub data DeedFields {
  grantor: Name?,
  grantors: json.AsText<Grantors>? = none,
  share: Share? = none,
  grantee: Name?,
  grantees: json.AsText<Grantees>? = none,
  date: DeedDate,
  price: Price,
  address: Address?,
}

pub DeedFields is Json
pub DeedFields is Row

// Each side of a deed is one person or a list, and a list replaces the fields for one person.
pub type Deed = DeedFields
  where (it.grantor is none) != (it.grantors is none),
    (it.grantee is none) != (it.grantees is none),
    it.grantors is none or it.share is none,
    it.grantees is none or it.address is none

// A plot only goes to names that the clerk can type again, and never to a blank address. Its
// grantors may be older names.
pub type NewDeed = Deed
  where grantees_of(it).all(grantee => names.is_legible(grantee.name)),
    grantees_of(it).all(grantee => not (grantee.address is some(given) and names.is_blank(given)))

pub fn grantors_of(deed: Deed) -> Names {
  if deed.grantor is some(name) { return [name] }
  deed.grantors?.value else panic("a deed has a grantor or grantors")
}

pub fn grantees_of(deed: Deed) -> List<Grantee> {
  if deed.grantee is some(name) { return [Grantee { name, address: deed.address }] }
  deed.grantees?.value else panic("a deed has a grantee or grantees")
}

pub fn terms_of(deed: Deed) -> Terms {
  claim result.share == deed.share
  claim if deed.grantor is some(name) { result.grantors == [name] }
  claim if deed.grantors is some(list) { result.grantors == list.value }
  claim if deed.grantee is some(name) { result.grantees == [Portion { name, parts: 1 }] }
  claim if deed.grantees is some(list) {
    result.grantees.size == list.value.size and every at, one in list.value {
      result.grantees[at].name == one.name and result.grantees[at].parts == (one.parts else 1)
    }
  }

  Terms {
    grantors: grantors_of(deed),
    share: deed.share,
    grantees: grantees_of(deed).map(one => Portion { name: one.name, parts: one.parts else 1 }),
  }
}

// Whether these are one deed, typed twice. Addresses don't count, nor does the order of a list.
pub fn is_same_deed(a: Deed, b: Deed) -> Bool {
  a.date == b.date
    and a.price == b.price
    and shares.are_same(a.share, b.share)
    and grantor_keys(a) == grantor_keys(b)
    and grantee_parts(a) == grantee_parts(b)
}

fn grantor_keys(deed: Deed) -> Set<Text> { Set.of(grantors_of(deed).map(name => names.key(name))) }

fn grantee_parts(deed: Deed) -> Map<Text, Parts> {
  Map.of(terms_of(deed).grantees, one => (names.key(one.name), one.parts))
}
