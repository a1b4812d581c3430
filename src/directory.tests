import ./bench
import ./dependency { key_of }
import ./machines { Service }
import ./samples { address }

// Some names begin with others, and the addresses include the lowest and the highest.
const names: [Str] = ["a", "a-b", "a1", "ab", "b"]
const addresses: [Str] = ["::", "10.0.0.1", "fd00::1", "ffff:ffff:ffff:ffff:ffff:ffff:ffff:ffff"]

type CompanyNumber = Int where 0 <= it < 5
type AddressNumber = Int where 0 <= it < 4

// One without an address is the shared name of the company's outside hosts.
data End { company: CompanyNumber, address: AddressNumber? }

fn End.machine(self) -> Machine {
  at = @address else return Machine.outside(names[@company])
  Machine { company: names[@company], address: address(addresses[at]) }
}

test "an address finds the same machines as reading every row" (rows: List<(End, Service, End)>) {
  dependency = bench.any_dependency()
  var state = State {}
  for (client, service, server) in rows {
    state.dependencies.put(key_of(client.machine(), service, server.machine()), dependency)
  }

  ends = Set.of(rows.map(row => row.0) + rows.map(row => row.2)).keys()
  expect companies(state)
    == Set.of(ends.filter(end => end.address is not none).map(end => "{names[end.company]}"))
  for at, text in addresses {
    expect with_address(state, address(text))
      == ends.filter(end => end.address == at).map(end => end.machine()).sorted()
  }
}
