// The aliases that always stand for one machine, on every port, as the operator listed them.
import ./machines { Machine }

pub type Statics {
  machines: Map<Machine, Machine> = Map(),
  aliases: Map<Machine, List<Machine>> = Map(),
}

pub fn Statics.new() -> Statics { Statics {} }

// Returns false, and changes nothing, if the alias is listed already.
pub fn Statics.add(edit self, alias: Machine, machine: Machine) -> Bool {
  if @machines.has(alias) { return false }
  @machines[alias] = machine
  @aliases.get_or_insert(machine, []).push(alias)
  true
}

pub fn Statics.machine_behind(self, alias: Machine) -> Machine? { @machines.get(alias) }

pub fn Statics.aliases_of(self, machine: Machine) -> List<Machine> { @aliases.get(machine) else [] }
