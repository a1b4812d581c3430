// Decides whether to hold a flow back. A translator may not report a long flow for half an hour,
// and one that was counted under an alias or a stand-in meanwhile would be counted again under its
// machine.
import ./companies { Companies }
import ./machines { FlowKey, Machine }
import ./span { Span }
import ./state { State }
import ./strays { Target }

// One with several ports waits for the records of each, which it would otherwise count again.
pub fn should_wait(
  state: State,
  companies: Companies,
  target: Target,
  span: Span,
  until: Moment,
) -> Bool {
  (target.has_several_ports or may_yet_be_translated(state, companies, target.key))
    and not is_needed_before(state, target, span, until)
}

// True if the flow's conversation would be forgotten unanswered by then, or be counted without the
// flags that may show a refusal.
fn is_needed_before(state: State, target: Target, span: Span, time: Moment) -> Bool {
  parts = state.conversations_near(target.key, span).map(row => row.1)
    + target.strays.map(stray => stray.tracked)
  parts.any(part => {
    so_far = part.conversation
    part.due < time
      and not so_far.is_counted()
      and (part.phase is :resting or (so_far.is_answered() and not so_far.is_surely_answered()))
  })
}

// True if either end is an alias with no translation, or a known stand-in.
fn may_yet_be_translated(state: State, companies: Companies, key: FlowKey) -> Bool {
  may_stand_in(state, companies, key.source.machine)
    or may_stand_in(state, companies, key.destination.machine)
}

fn may_stand_in(state: State, companies: Companies, machine: Machine) -> Bool {
  companies.kind_of(machine) is :untranslated or state.stand_ins.has(machine)
}
