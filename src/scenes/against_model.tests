// Random changes are made to both a plot and its model, and the two have to agree.
import json
import random
import server/scenarios { wait }
import ../main { with_server }
import ../names
import ./helpers {
  ShownOwner, add_plot, chain, change_address, enter, expect_conflict, found, notice_lines, search,
  transfer, void,
}
import ./model {
  Fraction, ModelChain, ModelDeed, ModelVerdict, Party, cover_past_deeds, days, fraction,
  is_duplicate, model_chain, model_refusal, people, the_town,
}

with main

test "the chain, the search and the notice agree with the model after each change" {
  set_time_limit(120s)
  in_shares = each(false, true)
  (with_changes, is_past_noon) = each((false, false), (true, false), (true, true))
  with_server(() => {
    if is_past_noon { wait(3h) }
    var rng = random.new(1)
    for round in 0..15 {
      section = "Section {round}"
      plot = add_plot(section)
      var deeds = List<ModelDeed>(), changed = Map<Size, Text>()
      for step in 0..12 {
        change_at_random(edit rng, plot, edit deeds, in_shares)
        cover_past_deeds(edit deeds, changed, days_ended: if is_past_noon { 4 } else { 3 })
        expect_like_model(plot, section, deeds, step % people.size)
        if with_changes {
          change_address_at_random(edit rng, plot, edit deeds, edit changed)
          expect_like_model(plot, section, deeds, step % people.size)
        }
      }
    }
  })
}

test "trying to correct any deed of any plot leaves everyone's share as it was" {
  with_server(() => {
    var rng = random.new(2)
    for round in 0..15 {
      plot = add_plot("Section {round}")
      var deeds = List<ModelDeed>()
      for _ in 0..12 {
        change_at_random(edit rng, plot, edit deeds, in_shares: true)
      }

      before = shares_in(plot)
      for at, deed in deeds {
        if not deed.is_void and void(plot, at + 1).status() == 200 {
          expect enter(plot, retyped(edit rng, deed).body()).status() == 201
        }

        expect shares_in(plot) == before
      }
    }
  })
}

test "any deed that's sent again is refused, and any that differs in one thing isn't" {
  with_server(() => {
    var rng = random.new(3)
    for round in 0..15 {
      section = "Section {round}"
      plot = add_plot(section)
      var deeds = List<ModelDeed>()
      for _ in 0..12 {
        change_at_random(edit rng, plot, edit deeds, in_shares: true)
        again = nearly_a_copy(edit rng, rng.choice(deeds.last_items(2)) else continue)
        if rng.below(2) == 0 {
          enter_in_both(plot, edit deeds, again)
        } else {
          transfer_in_both(plot, edit deeds, again)
        }
      }

      expect_like_model(plot, section, deeds, round % people.size)
    }
  })
}

// ## Comparing

data Listed is json.Json { holder: Text?, owners: List<ShownOwner>? }

fn expect_like_model(plot: Int, section: Str, deeds: [ModelDeed], person: Size) {
  model = model_chain(deeds)
  verdict = model.verdict(deeds)
  expect json.decode_strict<ModelVerdict>(chain(plot)) == verdict
  expect json.decode<Listed>(search([("section", section)]).json_at("items.0"))
    == Listed { holder: verdict.holder, owners: verdict.owners }

  is_whole = model.broken_at is none
  filter = "holder = {json.quote(people[person][1])}"
  expect found([("section", section), ("filter", filter)]).has(plot)
    == (is_whole and model.standing[person].share.top > 0)

  expect notice_lines(section)
    == model.standing[..the_town]
      .filter(owner => is_whole and owner.share.top > 0)
      .map(owner => "{section}|1|1|{owner.name}|{owner.address}")
}

// Who owns what, however their names are spelled.
fn shares_in(plot: Int) -> Text {
  verdict = json.decode<ModelVerdict>(chain(plot))
  owners = verdict.owners else [ShownOwner { name: verdict.holder else "nobody", share: "1/1" }]
  owners.map(owner => "{names.key(owner.name)} {owner.share}").join(", ")
}

// ## Changing both the plot and its model

// Makes one random change to both the plot and its model.
fn change_at_random(edit rng: random.Rng, plot: Int, edit deeds: List<ModelDeed>, in_shares: Bool) {
  model = model_chain(deeds)
  deed = random_deed(edit rng, model, in_shares)
  match rng.below(4) {
    0 => enter_in_both(plot, edit deeds, deed)
    1 => void_in_both(plot, edit deeds, model.broken_at else (1 + rng.below(deeds.size + 1)))
    else => transfer_in_both(plot, edit deeds, deed)
  }
}

fn enter_in_both(plot: Int, edit deeds: List<ModelDeed>, deed: ModelDeed) {
  reply = enter(plot, deed.body())
  if is_duplicate(deeds, deed) { return expect_conflict(reply, "duplicate_deed") }
  expect reply.status() == 201
  deeds.push(deed)
}

fn transfer_in_both(plot: Int, edit deeds: List<ModelDeed>, deed: ModelDeed) {
  reply = transfer(plot, deed.body())
  if model_refusal(deeds, deed) is some(code) { return expect_conflict(reply, code) }
  expect reply.status() == 201
  deeds.push(deed)
}

// Voids a deed. If later ones of its day are in the way, it does as the refusal says.
fn void_in_both(plot: Int, edit deeds: List<ModelDeed>, number: Int) {
  deed = deeds.get(number - 1) else {
    expect void(plot, number).status() == 404
    return
  }

  for later in reverse number..deeds.size {
    if deed.is_void or deeds[later].is_void or deeds[later].day != deed.day { continue }
    expect_conflict(void(plot, number), "later_deed_same_day")
    expect void(plot, later + 1).status() == 200
    deeds[later].is_void = true
  }

  expect void(plot, number).status() == 200
  deeds[number - 1].is_void = true
}

// A change of address rewrites the model's deeds that are in the chain, and is noted in `changed`.
fn change_address_at_random(
  edit rng: random.Rng,
  plot: Int,
  edit deeds: List<ModelDeed>,
  edit changed: Map<Size, Text>,
) {
  model = model_chain(deeds)
  person: Size = rng.below(people.size)
  address = "{rng.below(1000)} Pine Rd"
  reply = change_address(plot, people[person][rng.below(2)], address)
  if person == the_town {
    expect reply.status() == 400
  } else if model.broken_at is not none {
    expect_conflict(reply, "broken_chain")
  } else if model.standing[person].share.top == 0 {
    expect_conflict(reply, "not_holder")
  } else {
    expect reply.status() == 200 and reply.text_at("name") == model.standing[person].name
    changed[person] = address
    for edit deed in deeds {
      for edit grantee in deed.grantees {
        if not deed.is_void and grantee.person == person { grantee.address = address }
      }
    }
  }
}

data SentGrantee is json.Json { name: Text, parts: Int?, address: Text? }

fn ModelDeed.body(self) -> Text {
  var body = json.object().put("date", days[@day]).put("price", @price)
  body = match @grantors {
    [one] => body.put("grantor", one.name).put("share", @share.map(share => share.shown()))
    else => body.put("grantors", @grantors.map(grantor => grantor.name))
  }

  if @grantees is [one] {
    return body.put("grantee", one.name).put("address", one.address).finish()
  }

  sent =
    @grantees.map(one => SentGrantee { name: one.name, parts: one.parts, address: one.address })
  body.put("grantees", sent).finish()
}

// ## Random deeds

// Picks up to `most` different people out of `among`.
fn some_of(edit rng: random.Rng, take among: List<Size>, most: Int) -> List<Party> {
  rng.shuffle(edit among)
  among.first_items(1 + rng.below(most)).map(person => Party {
    person,
    name: people[person][rng.below(2)],
    parts: if rng.below(2) == 0 { none } else { 1 + rng.below(2) },
    address: if rng.below(2) == 0 { none } else { "{rng.below(1000)} Oak St" },
  })
}

// Unless it's `in_shares`, the deed has none of the fields for shares.
fn random_deed(edit rng: random.Rng, model: ModelChain, in_shares: Bool) -> ModelDeed {
  everyone: List<Size> = [0, 1, 2, 3]
  owners = everyone.filter(person => model.standing[person].share.top > 0)
  most = if in_shares { 3 } else { 1 }
  grantors = some_of(edit rng, if rng.below(4) > 0 { owners } else { everyone }, most)
  has_share = in_shares and grantors.size == 1 and rng.below(3) > 0
  bottom = 2 + rng.below(3)
  ModelDeed {
    grantors,
    share: if has_share { Fraction { top: 1 + rng.below(2), bottom } } else { none },
    grantees: some_of(edit rng, everyone, most),
    day: if in_shares and rng.below(3) > 0 { 3 } else { rng.below(4) },
  }
}

// The same people, typed in another order and spelling, and with no addresses.
fn retyped_parties(edit rng: random.Rng, take parties: List<Party>) -> List<Party> {
  rng.shuffle(edit parties)
  parties.map(party => Party {
    person: party.person,
    name: people[party.person][rng.below(2)],
    parts: if party.parts == 1 { none } else { party.parts else 1 },
  })
}

// The same deed, as the clerk might type it another time.
fn retyped(edit rng: random.Rng, deed: ModelDeed) -> ModelDeed {
  ModelDeed {
    ..deed,
    grantors: retyped_parties(edit rng, deed.grantors),
    share: deed.share.map(share => Fraction { top: 2 * share.top, bottom: 2 * share.bottom }),
    grantees: retyped_parties(edit rng, deed.grantees),
    is_void: false,
  }
}

// A copy of a deed, which half of the time differs from it in one thing.
fn nearly_a_copy(edit rng: random.Rng, original: ModelDeed) -> ModelDeed {
  var deed = retyped(edit rng, original)
  match rng.below(14) {
    0 => deed.day = if deed.day == 3 { 2 } else { deed.day + 1 }
    1 => deed.price += 1
    2 => deed.share = if deed.share is none and deed.grantors.size == 1 {
      fraction(1, 1)
    } else {
      none
    }
    3 => deed.share = deed.share.map(share => Fraction { ..share, bottom: share.bottom + 1 })
    4 => deed.grantors = some_of(edit rng, [0, 1, 2, 3], deed.grantors.size)
    5 => deed.grantees = some_of(edit rng, [0, 1, 2, 3], deed.grantees.size)
    6 => deed.grantees[0].parts = 3
    else => {}
  }

  deed
}
