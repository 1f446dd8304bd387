// The proof that prices and addresses have no bearing on a chain.
part of books

// Whether two books are the same but for their deeds' prices and addresses.
pub spec fn differ_only_in_secrets(a: [Entry], b: [Entry]) -> Bool {
  a.size == b.size and every at, entry in a {
    entry.is_void == b[at].is_void
      and entry.deed.grantor == b[at].deed.grantor
      and entry.deed.grantors == b[at].deed.grantors
      and entry.deed.share == b[at].deed.share
      and entry.deed.grantee == b[at].deed.grantee
      and differ_only_in_addresses(
        entry.deed.grantees?.value else [],
        b[at].deed.grantees?.value else [],
      )
      and entry.deed.date == b[at].deed.date
  }
}

spec fn differ_only_in_addresses(a: [Grantee], b: [Grantee]) -> Bool {
  a.size == b.size
    and every at, grantee in a { grantee.name == b[at].name and grantee.parts == b[at].parts }
}

pub proof fn secrets_dont_order_chain(a: [Entry], b: [Entry], of_a: [Link], of_b: [Link]) {
  require differ_only_in_secrets(a, b), is_chain_of(of_a, a), is_chain_of(of_b, b)

  claim identical(of_a, of_b)

  same_members_sorted(of_a, of_b, comes_before)
}
