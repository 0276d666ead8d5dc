// Sites' addresses, and a set of them that's kept in order. IPv4 comes before IPv6, and each goes
// by numeric value.
import addr { Addr }
import sorted { SortedMap }

// An IPv4 address and its IPv4-mapped form are one site, which goes by the first.
pub type SiteAddress = Addr where it == it.unmapped()

pub type AddressSet { by_key: SortedMap<(Bool, u64, u64), SiteAddress> = SortedMap.new() }
  claim @by_key.is_valid()
  claim every entry in @by_key.entries() { entry.key == key_of(entry.value) }

fn key_of(address: SiteAddress) -> (Bool, u64, u64) {
  match address {
    :v4(number) => (false, 0, number)
    :v6(high, low) => (true, high, low)
  }
}

pub spec fn AddressSet.has(self, address: SiteAddress) -> Bool {
  opaque
  @by_key.has(key_of(address))
}

pub spec fn is_in_order(addresses: [SiteAddress]) -> Bool {
  every later in 0..addresses.size {
    every earlier in 0..later { addresses[earlier].is_before(addresses[later]) }
  }
}

pub fn AddressSet.new() -> AddressSet {
  claim every address: SiteAddress { not result.has(address) }

  AddressSet {}
}

pub fn AddressSet.add(edit self, address: SiteAddress) {
  claim every other: SiteAddress { @has(other) == (other == address or (old self).has(other)) }

  _ = @by_key.put(key_of(address), address)
}

pub fn AddressSet.remove(edit self, address: SiteAddress) {
  claim every other: SiteAddress { @has(other) == (other != address and (old self).has(other)) }

  _ = @by_key.remove(key_of(address))
}

// The first `limit` addresses from `start` on. It visits no others.
pub fn AddressSet.first_from(self, start: SiteAddress, limit: Int) -> List<SiteAddress> {
  require limit > 0
  claim result.size <= limit and is_in_order(result)
  claim every address in result { @has(address) and not address.is_before(start) }
  claim every address: SiteAddress {
    if @has(address) and not address.is_before(start) {
      result.has(address) or (result.size == limit and result[limit - 1].is_before(address))
    }
  }

  var found = List<SiteAddress>()
  walk = @by_key.iter().at_least(key_of(start))
  spec rows = walk.entries()
  proof walk.is_ascending_when_valid()
  prove every entry in rows {
    entry.key == key_of(entry.value) and @has(entry.value) and not entry.value.is_before(start)
  }

  prove every j in 0..rows.size {
    every i in 0..j { rows[i].value.is_before(rows[j].value) }
  }

  prove every address: SiteAddress {
    if @has(address) and not address.is_before(start) {
      any entry in rows { entry.value == address }
    }
  }

  for entry in walk {
    invariant found.size < limit
      and found.size <= rows.size
      and identical(_rest.entries(), rows[found.size..])
    invariant every at in 0..found.size { found[at] == rows[at].value }

    found.push(entry.value)
    if found.size == limit { break }
  }

  found
}
